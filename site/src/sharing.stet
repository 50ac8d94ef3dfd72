// Shares one expense among the flats. The page's promises about money are proved here.
import ./apportion { hands_out_leftovers }
import ./capping { Round, apportion_under, can_raise, is_over }
import ./flat { Extent, Flat, Measure }
import ./money { Amount, Rupees, max_amount }
import ./payers { Payers }

pub type Method =
  | shared  // The amount is a total, which is divided in proportion to the measure.
  | rate    // The amount is charged for each unit of the measure.

pub data Rule {
  amount: Amount,
  method: Method,
  measure: Measure,
  payers: Payers = Payers {},
  // The most that one flat pays.
  cap: Amount? = none,
}

// There's a share for every flat, in the order of the flats. A rate takes just one round.
pub data Split { rule: Rule, total: Amount, shares: List<Rupees>, rounds: List<Round> }

pub type Sharing =
  | split(Split)
  | matches_no_flat
  | nothing_to_measure  // It goes by parking, say, and none of its flats has any.
  | too_large
  | cap_too_low  // The total is more than its flats can pay.

// How much a flat counts for under this rule.
pub fn Rule.weight(self, flat: Flat) -> Extent {
  claim result
    == if @payers.includes(flat) and not @payers.excepts(flat) {
      match @measure {
        :flats => 1
        :area => flat.area
        :feature(name) => flat.features.get(name) else 0
      }
    } else {
      0
    }

  if @payers.covers(flat) { flat.measure(@measure) } else { 0 }
}

pub fn Rule.payer_count(self, flats: [Flat]) -> Int { flats.count(flat => @weight(flat) > 0) }

pub fn Split.is_capped(self, position: Size) -> Bool {
  @rounds.any(round => is_over(round.charges[position], @rule.cap))
}

pub fn Split.capped_count(self) -> Int {
  List.filled_by(@shares.size, at => at).count(at => @is_capped(at))
}

// The round that decided a flat's charge: the one in which it was capped, or else the last.
pub fn Split.round_of(self, position: Size) -> read Round {
  at = @rounds.find_where(round => is_over(round.charges[position], @rule.cap))
  @rounds[at else (@rounds.size - 1)]
}

// What a household can rely on, whatever the rule says.
pub spec fn is_fair(split: Split, flats: [Flat]) -> Bool {
  (rule, shares) = (split.rule, split.shares)
  shares.size == flats.size
    // The shares add up to the expense exactly.
    and shares.sum(share => share.units) == split.total.units
    // Nobody is paid, and a flat pays nothing if it's left out, or has none of what's measured.
    and every i, flat in flats {
      shares[i] >= 0 and ((rule.payers.covers(flat) and rule.weight(flat) > 0) or shares[i] == 0)
    }
    // Flats that the rule treats alike differ by at most one paisa.
    and every i, one in flats {
      every j, other in flats {
        if rule.weight(one) == rule.weight(other) { shares[i].units - shares[j].units <= 1 }
      }
    }
}

// Each share is the amount that the rule asks for, apart from rounding.
pub spec fn follows_rule(split: Split, flats: [Flat]) -> Bool {
  (rule, shares) = (split.rule, split.shares)
  whole = flats.sum(flat => rule.weight(flat).units)
  shares.size == flats.size and match rule.method {
    :shared => split.total == rule.amount and every i, flat in flats {
      -whole < shares[i].units * whole - rule.amount.units * rule.weight(flat).units < whole
    }
    :rate => every i, flat in flats {
      -50 < shares[i].units * 100 - rule.amount.units * rule.weight(flat).units <= 50
    }
  }
}

// When a total is shared, the leftover paise go to the right flats.
pub spec fn places_leftovers(split: Split, flats: [Flat]) -> Bool {
  rule = split.rule
  rule.method is :rate
    or hands_out_leftovers(rule.amount, flats.map(flat => rule.weight(flat).units), split.shares)
}

pub spec fn is_sound(split: Split, flats: [Flat]) -> Bool {
  is_fair(split, flats) and follows_rule(split, flats) and places_leftovers(split, flats)
}

// Some flat counts for something under the rule, and a rate doesn't come to over ₹100 crore.
pub spec fn can_be_billed(rule: Rule, flats: [Flat]) -> Bool {
  (any flat in flats { rule.weight(flat) > 0 })
    and (rule.method is :shared
      or flats.sum(flat => at_rate(rule.amount, rule.weight(flat)).units) <= max_amount.units)
}

pub fn share(rule: Rule, flats: [Flat]) -> Sharing {
  claim (result is :split(_)) == can_be_billed(rule, flats)
  claim (result is :matches_no_flat) == every flat in flats { not rule.payers.covers(flat) }
  claim match result {
    :split(split) => split.rule == rule and is_fair(split, flats) and follows_rule(split, flats)
    :cap_too_low => rule.method is :shared and rule.cap is not none
    :matches_no_flat | :nothing_to_measure => every flat in flats { rule.weight(flat) == 0 }
    :too_large => rule.method is :rate
      and flats.sum(flat => at_rate(rule.amount, rule.weight(flat)).units) > max_amount.units
  }

  claim if result is :split(split) { places_leftovers(split, flats) }

  // An excepted flat pays nothing, however it's included, and nor does one that isn't included.
  claim if result is :split(split) {
    every i, flat in flats {
      if rule.payers.excepts(flat) or not rule.payers.includes(flat) { split.shares.get(i) == 0 }
    }
  }

  if not flats.any(flat => rule.payers.covers(flat)) { return :matches_no_flat }
  if flats.all(flat => rule.weight(flat) == 0) { return :nothing_to_measure }

  weights = flats.map(flat => rule.weight(flat).units)
  match rule.method {
    :shared => {
      if not can_raise(rule.amount, weights, rule.cap) { return :cap_too_low }
      (shares, rounds) = apportion_under(rule.cap, rule.amount, weights)
      :split(Split { rule, total: rule.amount, shares, rounds })
    }
    :rate => {
      charges = flats.map(flat => at_rate(rule.amount, rule.weight(flat)))
      shares = charges.map(charge => held_to(rule.cap, charge))
      total = add_up(shares) else return :too_large
      :split(Split {
        rule,
        total,
        shares,
        rounds: [Round { amount: rule.amount, weights, charges }],
      })
    }
  }
}

// This rounds to the nearest paisa, and rounds a half up.
fn at_rate(rate: Amount, quantity: Extent) -> Rupees {
  claim -50 < result.units * 100 - rate.units * quantity.units <= 50

  Rupees.units((rate.units * quantity.units + 50) / 100)
}

fn held_to(cap: Amount?, charge: Rupees) -> Rupees {
  if cap is some(most) and charge > most { most } else { charge }
}

// Returns none if the total is more than an expense may be.
fn add_up(shares: [Rupees]) -> Amount? {
  var total: Amount = 0
  for at, share in shares {
    invariant total.units == shares[..at].sum(earlier => earlier.units)

    total = try Amount.of(total + share)
  }

  total
}

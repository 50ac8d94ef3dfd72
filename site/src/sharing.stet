// Shares one expense among the flats. The page's promises about money are proved here.
import ./apportion { hands_out_leftovers }
import ./capping {
  Round, apportion_under, can_raise, is_capped_fairly, is_capped_in, is_over, paying,
}
import ./flat { Extent, Flat, Measure }
import ./money { Amount, Rupees, max_amount }
import ./payers { Payers }

pub type Method =
  | shared  // The amount is a total, which is divided in proportion to the measure.
  | rate    // The amount is charged for each unit of the measure.

pub data Rule {
  amount: Amount,
  method: Method,
  measure: Measure,
  payers: Payers = Payers {},
  // The most that one flat pays.
  cap: Amount? = none,
}

// There's a share for every flat, in the order of the flats. A rate takes just one round.
pub data Split { rule: Rule, total: Amount, shares: List<Rupees>, rounds: List<Round> }

pub type Sharing =
  | split(Split)
  | matches_no_flat
  | nothing_to_measure  // It goes by parking, say, and none of its flats has any.
  | too_large
  | cap_too_low  // The total is more than its flats can pay.

// How much a flat counts for under this rule.
pub fn Rule.weight(self, flat: Flat) -> Extent {
  claim result
    == if @payers.includes(flat) and not @payers.excepts(flat) {
      match @measure {
        :flats => 1
        :area => flat.area
        :feature(name) => flat.features.get(name) else 0
      }
    } else {
      0
    }

  if @payers.covers(flat) { flat.measure(@measure) } else { 0 }
}

pub fn Rule.payer_count(self, flats: [Flat]) -> Int { flats.count(flat => @weight(flat) > 0) }

fn Split.is_capped(self, position: Size) -> Bool {
  claim result == is_capped_in(@rounds, @rule.cap, position)

  @rounds.any(round => is_over(round.charges[position], @rule.cap))
}

pub fn Split.capped_count(self) -> Int {
  claim result == range_list(0, @shares.size).count(at => is_capped_in(@rounds, @rule.cap, at))

  List.filled_by(@shares.size, at => at).count(at => @is_capped(at))
}

// The round that decided a flat's charge: the one in which it was capped, or else the last.
pub fn Split.round_of(self, position: Size) -> read Round {
  require not @rounds.is_empty() and @rounds.all(round => position < round.charges.size)
  claim never panics

  at = @rounds.find_where(round => is_over(round.charges[position], @rule.cap))
  @rounds[at else (@rounds.size - 1)]
}

// What a household can rely on, whatever the rule says.
pub spec fn is_fair(split: Split, flats: [Flat]) -> Bool {
  (rule, shares) = (split.rule, split.shares)
  shares.size == flats.size
    // The shares add up to the expense exactly.
    and shares.sum(share => share.units) == split.total.units
    and (rule.method is :rate or split.total == rule.amount)
    // Nobody is paid, and a flat pays nothing if it's left out, or has none of what's measured.
    and every i, flat in flats {
      shares[i] >= 0 and ((rule.payers.covers(flat) and rule.weight(flat) > 0) or shares[i] == 0)
    }
    // No flat pays more than the cap.
    and every share in shares {
      if rule.cap is some(cap) { share <= cap }
    }
    // Flats that the rule treats alike differ by at most one paisa.
    and every i, one in flats {
      every j, other in flats {
        if rule.weight(one) == rule.weight(other) { shares[i].units - shares[j].units <= 1 }
      }
    }
}

// Each share is the amount that the rule would ask for with no cap, apart from rounding.
pub spec fn follows_rule(rule: Rule, shares: [Rupees], flats: [Flat]) -> Bool {
  whole = flats.sum(flat => rule.weight(flat).units)
  shares.size == flats.size and match rule.method {
    :shared => every i, flat in flats {
      -whole < shares[i].units * whole - rule.amount.units * rule.weight(flat).units < whole
    }
    :rate => every i, flat in flats {
      -50 < shares[i].units * 100 - rule.amount.units * rule.weight(flat).units <= 50
    }
  }
}

// When a total is shared, the leftover paise go to the right flats.
pub spec fn places_leftovers(rule: Rule, shares: [Rupees], flats: [Flat]) -> Bool {
  rule.method is :rate
    or hands_out_leftovers(rule.amount, flats.map(flat => rule.weight(flat).units), shares)
}

// The first round is what the flats would pay with no cap, and whoever is over it there pays
// exactly the cap. The others' charges stay if it's a rate, and share out the rest if it's a total.
pub spec fn applies_cap(split: Split, flats: [Flat]) -> Bool {
  (rule, shares) = (split.rule, split.shares)
  first = split.rounds.first() else return false
  first.amount == rule.amount
    and first.weights == flats.map(flat => rule.weight(flat).units)
    and follows_rule(rule, first.charges, flats)
    and places_leftovers(rule, first.charges, flats)
    and shares.size == flats.size
    and every i, charge in first.charges {
      if rule.cap is some(cap) and charge > cap {
        shares[i] == cap
      } else {
        rule.method is :shared or shares[i] == charge
      }
    }
    and match rule.method {
      :shared => is_capped_fairly(shares, split.rounds, rule.cap, rule.amount, first.weights)
      :rate => split.rounds.size == 1
    }
}

pub spec fn is_sound(split: Split, flats: [Flat]) -> Bool {
  is_fair(split, flats) and applies_cap(split, flats)
}

spec fn total_at_rate(rule: Rule, flats: [Flat]) -> Int {
  flats.sum(flat => held_to(rule.cap, at_rate(rule.amount, rule.weight(flat))).units)
}

// The cap from every flat that pays would come to less than the total.
spec fn falls_short(rule: Rule, flats: [Flat]) -> Bool {
  rule.cap is some(cap)
    and cap.units * flats.count(flat => rule.weight(flat) > 0) < rule.amount.units
}

// Some flat counts for something under the rule, a total can be raised under its cap, and a rate
// doesn't come to over ₹100 crore.
pub spec fn can_be_billed(rule: Rule, flats: [Flat]) -> Bool {
  (any flat in flats { rule.weight(flat) > 0 }) and match rule.method {
    :shared => not falls_short(rule, flats)
    :rate => total_at_rate(rule, flats) <= max_amount.units
  }
}

// The round shares what's left after some capped flats have paid, among all the others. The flat is
// one of those, and pays its charge in that round, or the cap if that's less.
pub spec fn decides(round: Round, split: Split, flats: [Flat], position: Size) -> Bool {
  rule = split.rule
  capped_before = flats.count(flat => rule.weight(flat) > 0) - paying(round.weights)
  position < flats.size
    and round.weights.size == flats.size
    and round.charges.size == flats.size
    and round.amount.units == rule.amount.units - (rule.cap?.units else 0) * capped_before
    and round.weights[position] == rule.weight(flats[position]).units
    and split.shares.get(position) == held_to(rule.cap, round.charges[position])
    and (every at, weight in round.weights {
      weight == rule.weight(flats[at]).units
        or (weight == 0 and is_capped_in(split.rounds, rule.cap, at))
    })
    and match rule.method {
      :shared => round.is_shared_out()
      :rate => split.rounds.first() == round
    }
}

pub proof fn round_decides(split: Split, flats: [Flat], position: Size) {
  require position < flats.size and is_sound(split, flats)
  claim decides(split.round_of(position), split, flats, position)

  (rule, rounds) = (split.rule, split.rounds)
  prove every round in rounds { round.charges.size == flats.size }
  prove paying(rounds[0].weights) == flats.count(flat => rule.weight(flat) > 0)
  turn =
    rounds.find_where(round => is_over(round.charges[position], rule.cap)) else (rounds.size - 1)
  prove identical(split.round_of(position), rounds[turn])
  if rule.method is :shared {
    prove rounds[turn].follows(rounds[..turn], rule.cap, rule.amount, rounds[0].weights)
    prove every at in 0..flats.size {
      if is_capped_in(rounds[..turn], rule.cap, at) { is_capped_in(rounds, rule.cap, at) }
    }
  }
}

// Equal shares can't be capped, since the cap would then fall short.
pub proof fn takes_one_round(split: Split, flats: [Flat]) {
  require is_sound(split, flats) and can_be_billed(split.rule, flats)
  claim if split.rule.cap is none
      or (split.rule.method is :shared and split.rule.measure is :flats) {
    split.rounds.size == 1 and split.rounds[0].charges == split.shares
  }

  (rule, first) = (split.rule, split.rounds[0])
  if rule.method is :shared and rule.measure is :flats and rule.cap is some(cap) {
    count = flats.count(flat => rule.weight(flat) > 0)
    prove flats.sum(flat => rule.weight(flat).units) == 100 * count
    prove every charge in first.charges { charge <= cap }
  }
}

pub fn share(rule: Rule, flats: [Flat]) -> Sharing {
  claim (result is :split(_)) == can_be_billed(rule, flats)
  claim (result is :matches_no_flat) == every flat in flats { not rule.payers.covers(flat) }
  claim match result {
    :split(split) => split.rule == rule and is_sound(split, flats)
    :cap_too_low => rule.method is :shared and falls_short(rule, flats)
    :matches_no_flat | :nothing_to_measure => every flat in flats { rule.weight(flat) == 0 }
    :too_large => rule.method is :rate and total_at_rate(rule, flats) > max_amount.units
  }

  // A line that has no cap, or one that no flat goes over, is billed by its rule alone.
  claim if result is :split(split)
      and (rule.cap is none
        or every at in 0..flats.size { not is_capped_in(split.rounds, rule.cap, at) }) {
    follows_rule(rule, split.shares, flats) and places_leftovers(rule, split.shares, flats)
  }

  // An excepted flat pays nothing, however it's included, and nor does one that isn't included.
  claim if result is :split(split) {
    every i, flat in flats {
      if rule.payers.excepts(flat) or not rule.payers.includes(flat) { split.shares.get(i) == 0 }
    }
  }

  if not flats.any(flat => rule.payers.covers(flat)) { return :matches_no_flat }
  if flats.all(flat => rule.weight(flat) == 0) { return :nothing_to_measure }

  weights = flats.map(flat => rule.weight(flat).units)
  match rule.method {
    :shared => {
      if not can_raise(rule.amount, weights, rule.cap) { return :cap_too_low }
      (shares, rounds) = apportion_under(rule.cap, rule.amount, weights)
      :split(Split { rule, total: rule.amount, shares, rounds })
    }
    :rate => {
      charges = flats.map(flat => at_rate(rule.amount, rule.weight(flat)))
      shares = charges.map(charge => held_to(rule.cap, charge))
      total = add_up(shares) else return :too_large
      :split(Split {
        rule,
        total,
        shares,
        rounds: [Round { amount: rule.amount, weights, charges }],
      })
    }
  }
}

// This rounds to the nearest paisa, and rounds a half up.
fn at_rate(rate: Amount, quantity: Extent) -> Rupees {
  claim -50 < result.units * 100 - rate.units * quantity.units <= 50

  Rupees.units((rate.units * quantity.units + 50) / 100)
}

fn held_to(cap: Amount?, charge: Rupees) -> Rupees {
  claim result.units == min(charge.units, cap?.units else charge.units)

  if cap is some(most) and charge > most { most } else { charge }
}

// Returns none if the total is more than an expense may be.
fn add_up(shares: [Rupees]) -> Amount? {
  var total: Amount = 0
  for at, share in shares {
    invariant total.units == shares[..at].sum(earlier => earlier.units)

    total = try Amount.of(total + share)
  }

  total
}

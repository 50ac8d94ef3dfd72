// Shows a household how its portion of an expense was worked out, in steps that it can check on a
// calculator.
import ./apportion { ties_go_first }
import ./capping { is_capped_in, paying }
import ./flat { Flat, Quantity }
import ./ledger { Ledger }
import ./money { Amount, Rupees, in_figures, shows_amount }
import ./sharing { Rule, Split, can_be_billed, is_sound, round_decides, takes_one_round }

// `others_capped` is empty unless other flats' caps have added to this one's part.
pub data Explanation {
  who: Text,
  others_capped: Text = "",
  working: Text,
  rounding: Text,
  check: Text,
}

// The numbers that an explanation quotes. `amount` × `own` ÷ `whole` is `exact`, which is rounded
// to `charge`. The flat's `share` is that, or else the cap.
type Reckoning {
  // This is less what's paid by the flats that were capped before this one's part was worked out.
  amount: Amount,
  capped_before: Int,
  own: Quantity,
  whole: Quantity,
  exact: Fraction,
  charge: Rupees,
  share: Rupees,
  payer_count: Int,
  // The paise that rounding every share down would leave, and whether this flat takes one.
  left_over: Int,
  takes_one: Bool,
}

fn reckon(split: Split, flats: [Flat], position: Size) -> Reckoning {
  spec decider = split.round_of(position)
  spec amount = result.amount.units
  spec own = split.rule.weight(flats[position]).units
  spec whole = result.whole.units
  spec share = split.shares[position].units
  spec charge = result.charge.units
  proved require position < flats.size
    and is_sound(split, flats)
    and can_be_billed(split.rule, flats)

  // The numbers are from the round that decided this flat's share. With no cap, that's the rule's
  // own amount, everyone's measure and everyone's share.
  claim result.amount == decider.amount and result.charge == decider.charges[position]
  claim if split.rule.cap is none {
    result.amount == split.rule.amount
      and decider.weights == flats.map(flat => split.rule.weight(flat).units)
      and decider.charges == split.shares
  }

  // What's shared is less the cap from each flat that's said to be capped. This flat is said to be
  // capped just if it is, and then it pays the cap.
  claim amount == split.rule.amount.units - (split.rule.cap?.units else 0) * result.capped_before
  claim result.capped_before == result.payer_count - paying(decider.weights)
  claim result.is_capped() == is_capped_in(split.rounds, split.rule.cap, position)
  claim if result.is_capped() { split.rule.cap?.units == share } else { charge == share }

  // The working multiplies by this flat's measure, and a total is divided by all who share it.
  claim result.own.units == own and result.share.units == share
  claim whole > 0
    and whole == match split.rule.method {
      :shared => decider.weights.sum()
      :rate => 100
    }

  claim result.exact.paise == amount * own and result.exact.over == whole
  claim result.payer_count == flats.count(flat => split.rule.weight(flat) > 0)

  // What comes out even isn't rounded. The charge is a paisa more just if it's said to take one.
  claim if result.exact.is_whole() { charge * whole == amount * own }
  claim charge == amount * own / whole + Int(result.takes_one)

  // As many flats take a paisa as there are said to be left over.
  claim result.left_over == range_list(0, flats.size)
    .count(at => decider.charges[at].units > amount * decider.weights[at] / whole)

  // An equal share is just divided by the number that pay, and the first of them take the paise.
  claim if split.rule.method is :shared and split.rule.measure is :flats and own > 0 {
    own == 100 and whole == 100 * result.payer_count and every earlier in 0..position {
      split.rule.weight(flats[earlier]) == 0 or split.shares[earlier].units >= share
    }
  }

  rule = split.rule
  round = split.round_of(position)
  proof round_decides(split, flats, position)
  proof takes_one_round(split, flats)
  weights = round.weights.map(weight => Quantity.units(weight))
  total_weight: Quantity = if rule.method == :shared { weights.sum(weight => weight) } else { 1 }
  exact = weights.map(weight => Fraction {
    paise: round.amount.units * weight.units,
    over: total_weight.units,
  })

  spec floors = exact.map(fraction => fraction.paise / total_weight.units)
  prove every at in 0..flats.size {
    floors[at] == round.amount.units * round.weights[at] / total_weight.units
  }

  prove every at in 0..flats.size { 0 <= round.charges[at].units - floors[at] <= 1 }
  proof extras_are_counted(round.charges, floors)
  proof if rule.method is :shared { ties_go_first(round.amount, round.weights, round.charges) }

  payer_count = rule.payer_count(flats)
  Reckoning {
    amount: round.amount,
    capped_before: payer_count - round.weights.count(weight => weight > 0),
    own: weights[position],
    whole: total_weight,
    exact: exact[position],
    charge: round.charges[position],
    share: split.shares[position],
    payer_count,
    left_over: (round.charges.sum() - exact.sum(fraction => fraction.rounded_down())).units,
    takes_one: round.charges[position] > exact[position].rounded_down(),
  }
}

// If each share has at most one paisa extra, there are as many extra paise as shares that have one.
proof fn extras_are_counted(shares: [Rupees], floors: [Int]) {
  require shares.size == floors.size
  require every at in 0..shares.size { 0 <= shares[at].units - floors[at] <= 1 }
  claim shares.sum(share => share.units) - floors.sum()
    == range_list(0, shares.size).count(at => shares[at].units > floors[at])
}

// Returns none if nothing is billed on that line.
pub fn explain(ledger: Ledger, line: Int, position: Size) -> Explanation? {
  expense = try ledger.expense_on(line)
  :accepted(split) = expense.line.outcome else return none
  (rule, flat) = (split.rule, ledger.flats[position])
  reckoning = reckon(split, ledger.flats, position)
  payer_count = reckoning.payer_count
  total = in_figures(split.total)

  Explanation {
    who: if payer_count == 1 {
      "{flat.name} is the only flat that pays."
    } else {
      "The rule covers {rule.payers.describe()}. {flat.name} is one of {payer_count} that pay."
    },
    others_capped: explain_others(split, reckoning, position),
    working: "{calculation(rule, reckoning)} = {answer(reckoning)}",
    rounding: explain_rounding(rule, reckoning),
    check: if payer_count == 1 {
      "That's the whole {total}."
    } else {
      "The {payer_count} shares add up to exactly {total}."
    },
  }
}

fn explain_others(split: Split, reckoning: Reckoning, position: Size) -> Text {
  if reckoning.capped_before == 0 { return "" }
  capped = reckoning.capped_before.with_noun("other flat", "other flats")
  with_no_cap = in_figures(split.rounds[0].charges[position])
  "With no cap, this flat would pay {with_no_cap}. But capping {capped} leaves {in_figures(reckoning.amount)} for the rest to share."
}

fn calculation(rule: Rule, reckoning: Reckoning) -> Text {
  (own, whole, measure) = (reckoning.own, reckoning.whole, rule.measure)
  var amount = in_figures(rule.amount)
  if reckoning.capped_before > 0 and rule.cap is some(cap) {
    capped = reckoning.capped_before.with_noun("capped flat", "capped flats")
    amount = "({amount} − {in_figures(cap)} × {capped})"
  }

  if rule.method == :rate { return "{amount} × {measure.describe(own)}" }
  if measure == :flats { return "{amount} ÷ {measure.describe(whole)}" }
  "{amount} × {measure.describe(own)} ÷ {measure.describe(whole)}"
}

fn Reckoning.is_capped(self) -> Bool { @charge > @share }

// A printed bill has only the working, so that has to tell of the cap too.
fn answer(reckoning: Reckoning) -> Text {
  proved require reckoning.exact.paise >= 0 and reckoning.exact.over > 0

  exact = reckoning.exact.text()
  if not reckoning.is_capped() { return exact }
  rounded = if reckoning.exact.is_whole() {
    ""
  } else {
    ", rounded to {in_figures(reckoning.charge)}"
  }

  "{exact}{rounded}, capped at {in_figures(reckoning.share)}"
}

fn explain_rounding(rule: Rule, reckoning: Reckoning) -> Text {
  (share, left_over) = (reckoning.share, reckoning.left_over)
  if reckoning.is_capped() {
    return "It would have been {in_figures(reckoning.charge)}, so this flat pays the cap of {in_figures(share)}."
  }

  if reckoning.exact.is_whole() { return "It comes out even, so nothing is rounded." }
  if rule.method == :rate { return "To the nearest paisa, that's {in_figures(share)}." }

  handed_out = if left_over == 1 {
    "1 paisa. It goes to the flat"
  } else {
    "{left_over} paise. They go one each to the flats"
  }

  chosen = if rule.measure == :flats {
    "listed first"
  } else {
    "that lost most in rounding, or else came first in the list"
  }

  gets = if reckoning.takes_one { "takes one" } else { "takes none" }
  "Rounding every share down leaves {handed_out} {chosen}. This flat {gets}, and pays {in_figures(share)}."
}

// A share before it's rounded, which is `paise / over`.
type Fraction { paise: Int, over: Int }

fn Fraction.is_whole(self) -> Bool { @paise % @over == 0 }

fn Fraction.rounded_down(self) -> Rupees { Rupees.units(@paise / @over) }

// This has two more decimal places if it needs them, and then "…" if it still goes on.
fn Fraction.text(self) -> Text {
  spec ending = if @paise % @over == 0 {
    []
  } else {
    zero_padded(100 * @paise / @over % 100, 2) + (if 100 * @paise % @over == 0 { "" } else { "…" })
  }

  spec cut = result.size - ending.size
  proved require @paise >= 0 and @over > 0
  claim cut >= 0
    and result.bytes[cut..] == ending
    and shows_amount(result.bytes[..cut], @paise / @over)

  figures = in_figures(@rounded_down())
  if @is_whole() { return figures }
  rest = @paise % @over * 100
  prove 100 * @paise / @over == 100 * (@paise / @over) + rest / @over and 0 <= rest / @over < 100
  "{figures}{(rest / @over).zero_pad(2)}{if rest % @over == 0 { "" } else { "…" }}"
}

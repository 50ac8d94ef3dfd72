// Shows a household how its portion of an expense was worked out, in steps that it can check on a
// calculator.
import ./flat { Flat, Quantity }
import ./money { Rupees, in_figures }
import ./sharing { Rule, Split }

pub data Explanation { who: Text, working: Text, rounding: Text, check: Text }

pub fn explain(split: Split, flats: [Flat], position: Size) -> Explanation {
  (rule, flat) = (split.rule, flats[position])
  weights = flats.map(other => Quantity(rule.weight(other)))
  whole: Quantity = if rule.method == :shared { weights.sum(weight => weight) } else { 1 }
  exact =
    weights.map(weight => Fraction { paise: rule.amount.units * weight.units, over: whole.units })
  payer_count = rule.payer_count(flats)
  total = in_figures(split.total)

  Explanation {
    who: if payer_count == 1 {
      "{flat.name} is the only flat that pays."
    } else {
      "The rule covers {rule.payers.describe()}. {flat.name} is one of {payer_count} that pay."
    },
    working: "{calculation(rule, weights[position], whole)} = {exact[position].text()}",
    rounding: explain_rounding(split, exact, position),
    check: if payer_count == 1 {
      "That's the whole {total}."
    } else {
      "The {payer_count} shares add up to exactly {total}."
    },
  }
}

fn calculation(rule: Rule, own: Quantity, whole: Quantity) -> Text {
  (amount, measure) = (in_figures(rule.amount), rule.measure)
  if rule.method == :rate { return "{amount} × {measure.describe(own)}" }
  if measure == :flats { return "{amount} ÷ {measure.describe(whole)}" }
  "{amount} × {measure.describe(own)} ÷ {measure.describe(whole)}"
}

fn explain_rounding(split: Split, exact: [Fraction], position: Size) -> Text {
  share = split.shares[position]
  if exact[position].is_whole() { return "It comes out even, so nothing is rounded." }
  if split.rule.method == :rate { return "To the nearest paisa, that's {in_figures(share)}." }

  left_over = (split.total - exact.sum(fraction => fraction.rounded_down())).units
  handed_out = if left_over == 1 {
    "1 paisa. It goes to the flat"
  } else {
    "{left_over} paise. They go one each to the flats"
  }

  chosen = if split.rule.measure == :flats {
    "listed first"
  } else {
    "that lost most in rounding, or else came first in the list"
  }

  gets = if share > exact[position].rounded_down() { "takes one" } else { "takes none" }
  "Rounding every share down leaves {handed_out} {chosen}. This flat {gets}, and pays {in_figures(share)}."
}

// A share before it's rounded, which is `paise / over`.
type Fraction { paise: Int, over: Int }

fn Fraction.is_whole(self) -> Bool { @paise % @over == 0 }

fn Fraction.rounded_down(self) -> Rupees { Rupees.units(@paise / @over) }

// This has two more decimal places if it needs them, and then "…" if it still goes on.
fn Fraction.text(self) -> Text {
  figures = in_figures(@rounded_down())
  if @is_whole() { return figures }
  rest = @paise % @over * 100
  "{figures}{(rest / @over).zero_pad(2)}{if rest % @over == 0 { "" } else { "…" }}"
}

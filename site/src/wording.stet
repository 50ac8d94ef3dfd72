// Puts flats, rules and accounts into sentences.
import ./account_line { Posting, Terms }
import ./flat { Flat, Measure, floor_name, parking }
import ./money { Amount, in_figures }
import ./sharing { Rule, Split }
import ./statement { Statement }

pub fn describe_flat(flat: Flat) -> Text {
  var parts: List<Text> = ["{floor_name(flat.floor)} floor", Measure.area.describe(flat.area)]
  if flat.wing != "" { parts.insert(0, "Wing {flat.wing}") }
  for feature, count in flat.features {
    parts.push(
      if count == 0 {
        "no {feature}"
      } else if count == 1 and feature != parking {
        feature
      } else {
        Measure.feature(feature).describe(count)
      }
    )
  }

  parts.join(", ")
}

pub fn describe_split(split: Split, flats: [Flat]) -> Text {
  rule = split.rule
  (how, who) = (describe_method(rule), rule.payers.describe())
  paying = rule.payer_count(flats).with_noun("flat pays", "flats pay")
  sharing = match rule.method {
    :shared => "{in_figures(split.total)} shared {how} among {who}. {paying}."
    :rate => "{how} for {who}. {paying} {in_figures(split.total)} in all."
  }

  if rule.cap is some(cap) { "{sharing} {describe_cap(split, cap)}" } else { sharing }
}

fn describe_cap(split: Split, cap: Amount) -> Text {
  count = split.capped_count()
  if count == 0 { return "No flat is capped at {in_figures(cap)}." }
  rest = if split.rule.method == :shared { ", and the others share the rest" } else { "" }
  "{count.with_noun("flat is", "flats are")} capped at {in_figures(cap)}{rest}."
}

pub fn describe_method(rule: Rule) -> Text {
  match rule.method {
    :shared => basis(rule.measure)
    :rate => "{in_figures(rule.amount)} per {rule.measure.unit()}"
  }
}

fn basis(measure: Measure) -> Text {
  match measure {
    :flats => "equally"
    :area => "by area"
    :feature(_) => "by {measure.units()}"
  }
}

pub fn describe_posting(posting: Posting) -> Text {
  "{name_posting(posting)}, {in_figures(posting.amount)}."
}

fn name_posting(posting: Posting) -> Text {
  if posting.note == "" { posting.kind.label } else { "{posting.kind.label} ({posting.note})" }
}

pub fn describe_terms(terms: Terms) -> Text {
  "{describe_rate(terms)} for {terms.months.with_noun("month", "months")}"
}

pub fn describe_rate(terms: Terms) -> Text {
  "{terms.rate.text().without_trailing_zeros()}% a year"
}

pub data BillRow { title: Text, amount: Text }

// What a bill has between its charges and its new interest. With no account, there's nothing.
pub fn account_rows(statement: Statement) -> List<BillRow> {
  if statement.postings.is_empty() { return [] }
  var rows: List<BillRow> = [
    BillRow { title: "Subtotal of charges", amount: in_figures(statement.charges) },
  ]
  for posting in statement.postings {
    sign = if posting.kind.is_owed { "" } else { "−" }
    rows.push(BillRow {
      title: name_posting(posting),
      amount: "{sign}{in_figures(posting.amount)}",
    })
  }

  rows
}

pub const new_interest = "New interest on arrears"

pub fn interest_basis(statement: Statement) -> Text {
  (arrears, advance) = (statement.total(:arrears), statement.total(:advance))
  less = if advance > 0 { ", less the {in_figures(advance)} advance" } else { "" }
  "It's charged on the {in_figures(arrears)} of arrears brought forward{less}, and is rounded to the nearest paisa."
}

pub fn interest_working(statement: Statement, terms: Terms) -> Text {
  (principal, interest) =
    (in_figures(statement.bearing_interest()), in_figures(statement.interest()))
  "{principal} × {describe_rate(terms)} × {terms.months.with_noun("month", "months")} ÷ 12 = {interest}"
}

pub fn advance_notice(statement: Statement) -> Text {
  "{in_figures(statement.in_advance())} is in advance, and goes towards the next bill."
}

pub fn draft_notice(flagged_count: Int) -> Text {
  "Draft: {flagged_count.with_noun("flagged line is", "flagged lines are")} not yet in the bills."
}

// Reads the cap that may end an expense, as in ", at most ₹1,500 a flat".
import ./money { Amount }
import ./reader { Mark, Problem, Reader, crores, currency, currency_after, lakhs }

const at_most = "at most"
const each_flat = "a flat|per flat"
const minus = "-|−|–|—"

// What comes after an "at most", if that's a number or a sum of money.
type Limit { is_money: Bool, is_for_each_flat: Bool, ends_line: Bool }

fn limit_at(reader: Reader, at: Int) -> Limit? {
  if reader.tokens[at].text != "at" { return none }
  var ahead = Reader { ..reader, at }
  if not ahead.accept(at_most) { return none }
  ahead.accept(minus)
  has_currency = ahead.accept(currency)
  ahead.accept(minus)
  if ahead.is_at(:number) { ahead.at += 1 } else if not has_currency { return none }
  if not ahead.accept(lakhs) { ahead.accept(crores) }
  is_money = ahead.accept(currency_after) or has_currency
  Limit { is_money, is_for_each_flat: ahead.sees(each_flat), ends_line: ahead.is_done() }
}

// This looks at what has been read as the name and the amount. In "Fund 2 per sq ft, at most ₹1,500
// per flat", the only rupees are the cap's, and they mustn't be billed as a rate.
pub fn refuse_early_cap(reader: Reader) fails Problem {
  for at in 0..reader.at {
    if limit_at(reader, at) is some(limit) and limit.is_money and limit.is_for_each_flat {
      fail Reader { ..reader, at: at + 2 }.problem_from(
        at,
        "A cap comes last, after an amount of its own, as in “₹2 per sq ft, at most ₹1,500 a flat”.",
      )
    }
  }
}

// Cuts the line off before its cap, however badly that's written, and returns a reader for the cap.
// "At most 600 sq ft" isn't one.
pub fn cut_off_cap(edit reader: Reader) -> Reader? {
  for at in reader.at..reader.tokens.size {
    limit = limit_at(reader, at) else continue
    follows_comma = reader.tokens.get(at - 1)?.text == ","
    if not (limit.is_money or limit.is_for_each_flat or (follows_comma and limit.ends_line)) {
      continue
    }

    var cap = Reader { ..reader, at }
    cap.drop_brackets_ahead()
    var end = at
    while end > reader.at and reader.tokens[end - 1].text is "," | "(" { end -= 1 }

    reader.cut_off(end)
    return cap
  }

  none
}

pub fn read_cap(take reader: Reader, edit marks: List<Mark>) -> Amount fails Problem {
  first = reader.at
  reader.accept(at_most)
  start = reader.at
  unmarked = reader.problem("Give the cap with ₹ or Rs before it, as in “at most Rs 1,500 a flat”.")
  has_currency = reader.accept(currency)
  if reader.sees(minus) { fail reader.problem("A cap can't be less than zero.") }
  cap = reader.amount(start, "A cap")
  if not has_currency and reader.peek(-1) is not ("-" | "rupees") { fail unmarked }
  if not reader.accept(each_flat) {
    fail reader.problem("Put “a flat” or “per flat” after the cap.")
  }

  marks.push(Mark { role: :cap, span: reader.span_from(first) })

  if cut_off_cap(edit reader) is some(second) {
    fail second.problem("A line can have just one cap.")
  }

  if not reader.is_done() {
    fail reader.problem("The cap comes last, so put who pays and any exception before it.")
  }

  cap
}

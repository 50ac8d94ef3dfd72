// Reads the cap that may end an expense, as in ", at most ₹1,500 a flat".
import ./money { Amount }
import ./reader { Mark, Problem, Reader, crores, currency, currency_after, lakhs }
import ./tokens { unjoined }

const at_most = "at most"
const each_flat = "a flat|per flat"
const minus = "-|−|–|—"
const for_example = "as in “₹2 per sq ft, at most ₹1,500 a flat”"

// Rupees that come after any of these words are meant as a cap, as in "max: ₹500" too.
const ways_to_cap = "at most|max|maximum|up to|upto|capped at|not more than"
const lead_ins = ":|=|@|(|–|—|of|is|rupees"

// What comes after a cap's words, if that's a number or a sum of money.
type Limit { is_money: Bool, is_for_each_flat: Bool, ends_line: Bool }

fn limit_at(reader: Reader, at: Int) -> Limit? {
  if reader.tokens[at].text != "at" { return none }
  var ahead = Reader { ..reader, at }
  if ahead.accept(at_most) { read_limit(edit ahead) } else { none }
}

fn read_limit(edit reader: Reader) -> Limit? {
  reader.accept(minus)
  has_currency = reader.accept(currency)
  reader.accept(minus)
  if reader.is_at(:number) { reader.at += 1 } else if not has_currency { return none }
  if not reader.accept(lakhs) { reader.accept(crores) }
  is_money = reader.accept(currency_after) or has_currency
  Limit { is_money, is_for_each_flat: reader.sees(each_flat), ends_line: reader.is_done() }
}

// This takes the line up to any cap that ends it. In "Fund 2 per sq ft, max ₹1,500 per flat", the
// only rupees are a cap's, and they mustn't be billed as a rate.
pub fn refuse_stray_cap(line: Str) fails Problem {
  // This parts the words of "Fund-max", and keeps the "/-" that marks rupees.
  var reader = Reader(line.split_text("/-").list().map(part => unjoined(part)).join("/-"))
  while not reader.is_done() {
    first = reader.at
    if not reader.accept(ways_to_cap) {
      reader.at += 1
      continue
    }

    stray = reader.problem_from(
      first,
      "A cap comes last, after an amount of its own, {for_example}. No other wording is read as a cap.",
    )
    while reader.accept(lead_ins) {}

    if read_limit(edit reader)?.is_money == true { fail stray }
  }
}

// Cuts the line off before its cap, however badly that's written, and returns a reader for the cap.
// "At most 600 sq ft" isn't one.
pub fn cut_off_cap(edit reader: Reader) -> Reader? {
  for at in reader.at..reader.tokens.size {
    limit = limit_at(reader, at) else continue
    follows_comma = reader.tokens.get(at - 1)?.text == ","
    if not (limit.is_money or limit.is_for_each_flat or (follows_comma and limit.ends_line)) {
      continue
    }

    var cap = Reader { ..reader, at }
    cap.drop_brackets_ahead()
    var end = at
    while end > reader.at and reader.tokens[end - 1].text is "," | "(" { end -= 1 }

    reader.cut_off(end)
    return cap
  }

  none
}

pub fn read_cap(take reader: Reader, edit marks: List<Mark>) -> Amount fails Problem {
  first = reader.at
  reader.accept(at_most)
  start = reader.at
  unmarked = reader.problem("Give the cap with ₹ or Rs before it, as in “at most Rs 1,500 a flat”.")
  has_currency = reader.accept(currency)
  if reader.sees(minus) { fail reader.problem("A cap can't be less than zero.") }
  cap = reader.amount(start, "A cap")
  if not has_currency and reader.peek(-1) is not ("-" | "rupees") { fail unmarked }
  if not reader.accept(each_flat) {
    fail reader.problem("Put “a flat” or “per flat” after the cap. Write it {for_example}.")
  }

  marks.push(Mark { role: :cap, span: reader.span_from(first) })

  if cut_off_cap(edit reader) is some(second) {
    fail second.problem("A line can have just one cap.")
  }

  if not reader.is_done() {
    fail reader.problem(
      "The cap comes last, so put who pays and any exception before it. Write it {for_example}."
    )
  }

  cap
}

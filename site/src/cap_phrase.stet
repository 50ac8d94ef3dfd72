// Reads the cap that may end an expense, as in ", at most ₹1,500 a flat".
import ./amount_phrase { read_amount, skim_amount }
import ./money { Amount }
import ./reader { Mark, Problem, Reader }
import ./tokens { unjoined }

const at_most = "at most"
const each_flat = "a flat|per flat"
const for_example = "as in “₹2 per sq ft, at most ₹1,500 a flat”"

// Rupees that come after any of these words are meant as a cap, as in "max: ₹500" too.
const ways_to_cap = "at most|max|maximum|up to|upto|capped at|not more than"
const lead_ins = ":|=|@|(|–|—|of|is|rupees"

// This takes the line up to any cap that ends it. In "Fund 2 per sq ft, max ₹1,500 per flat", the
// only rupees are a cap's, and they mustn't be billed as a rate.
pub fn refuse_stray_cap(line: Str) fails Problem {
  // This parts the words of "Fund-max", and keeps the "/-" that marks rupees.
  var reader = Reader(line.split_text("/-").list().map(part => unjoined(part)).join("/-"))
  while not reader.is_done() {
    first = reader.at
    if not reader.accept(ways_to_cap) {
      reader.at += 1
      continue
    }

    stray = reader.problem_from(
      first,
      "A cap comes last, after an amount of its own, {for_example}. No other wording is read as a cap.",
    )
    while reader.accept(lead_ins) {}

    if skim_amount(edit reader) == :rupees { fail stray }
  }
}

// Cuts the line off before its cap, however badly that's written, and returns a reader for the cap.
pub fn cut_off_cap(edit reader: Reader) -> Reader? {
  for at in reader.at..reader.tokens.size {
    if not begins_cap(reader, at) { continue }
    var cap = Reader { ..reader, at }
    cap.drop_brackets_ahead()
    var end = at
    while end > reader.at and reader.tokens[end - 1].text is "," | "(" { end -= 1 }

    reader.cut_off(end)
    return cap
  }

  none
}

// "At most 1,500" is meant as a cap if "a flat" follows, or it's set off at the end of the line.
// "At most 600 sq ft" isn't one.
fn begins_cap(reader: Reader, at: Int) -> Bool {
  if reader.tokens[at].text != "at" { return false }
  var ahead = Reader { ..reader, at }
  if not ahead.accept(at_most) { return false }
  figures = skim_amount(edit ahead) else return false
  follows_comma = reader.tokens.get(at - 1)?.text == ","
  figures == :rupees or ahead.sees(each_flat) or (follows_comma and ahead.is_done())
}

pub fn read_cap(take reader: Reader, edit marks: List<Mark>) -> Amount fails Problem {
  first = reader.at
  reader.accept(at_most)
  cap = read_amount(edit reader, :cap)
  if not reader.accept(each_flat) {
    fail reader.problem("Put “a flat” or “per flat” after the cap. Write it {for_example}.")
  }

  reader.mark(:cap, first, edit marks)

  if cut_off_cap(edit reader) is some(second) {
    fail second.problem("A line can have just one cap.")
  }

  if not reader.is_done() {
    fail reader.problem(
      "The cap comes last, so put who pays and any exception before it. Write it {for_example}."
    )
  }

  cap
}

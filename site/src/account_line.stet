// Reads one line of the accounts, such as "A-102 paid ₹1,500, cheque 104233".
import unicode
import ./amount_phrase { read_amount }
import ./flat_line { read_flat_number }
import ./money { Amount, with_indian_commas }
import ./reader { Mark, Problem, Reader }

pub table Kind | label: Str                 | is_owed: Bool {
  arrears      | "Arrears brought forward"  | true
  old_interest | "Interest brought forward" | true
  advance      | "Advance brought forward"  | false
  payment      | "Paid"                     | false
  credit       | "Credited"                 | false
}

// An amount that's put to one flat's account.
pub data Posting { flat: Text, kind: Kind, amount: Amount, note: Text = "" }

pub type Percent = Decimal(2)
pub type YearlyRate = Percent where 0 <= it <= 100
pub type Months = Int where 1 <= it <= 12

// How interest is charged.
pub data Terms { rate: YearlyRate, months: Months }

pub type Meaning = posting(Posting) | terms(Terms)

// `listed` has the names of the listed flats.
pub fn read_account_line(line: Str, listed: Set<Text>, edit marks: List<Mark>) -> Meaning
    fails Problem {
  // Money can't go to a flat that has no bill to show it on.
  claim if succeeds and result is :posting(posting) { listed.has(posting.flat) }

  var reader = Reader(line.replace("\t", " "))
  if reader.accept("interest") {
    :terms(read_terms(edit reader, edit marks))
  } else {
    :posting(read_posting(edit reader, listed, edit marks))
  }
}

fn read_terms(edit reader: Reader, edit marks: List<Mark>) -> Terms {
  how = "Write the interest like “Interest 21% a year for 1 month”."
  reader.mark(:title, 0, edit marks)
  if not reader.is_at(:number) { fail reader.problem(how) }
  rate = YearlyRate.of(Percent.units(reader.hundredths()))
    else fail reader.problem_from(1, "The rate can't be over 100%.")
  if not reader.accept("% a year") { fail reader.problem(how) }
  reader.mark(:amount, 1, edit marks)

  first = reader.at
  if not reader.accept("for") { fail reader.problem(how) }
  months = Months.of(reader.peek().to_int() else 0)
    else fail reader.problem("Interest is for 1 to 12 whole months.")
  reader.at += 1
  if not reader.accept("month|months") or not reader.is_done() { fail reader.problem(how) }
  reader.mark(:method, first, edit marks)
  Terms { rate, months }
}

fn read_posting(edit reader: Reader, listed: Set<Text>, edit marks: List<Mark>) -> Posting {
  claim if succeeds { listed.has(result.flat) }

  flat = read_flat_name(edit reader)
  if not listed.has(flat) {
    fail reader.problem_from(0, "Flat {flat} isn't listed in Flats, or its line there is flagged.")
  }

  reader.mark(:payers, 0, edit marks)
  verb = reader.peek()
  if not reader.accept("owes|has|paid|credited") {
    fail reader.problem("After one flat's number, write “owes”, “has”, “paid” or “credited”.")
  }

  reader.mark(:method, reader.at - 1, edit marks)
  start = reader.at
  amount = read_amount(edit reader, :posting)
  refuse_spaced_figures(reader, start)
  reader.mark(:amount, start, edit marks)

  first = reader.at
  kind: Kind = match verb {
    "paid" => :payment
    "credited" => :credit
    "owes" => if reader.accept("interest") { :old_interest } else { :arrears }
    else => {
      if not reader.accept("in advance") {
        fail reader.problem("Put “in advance” after the amount.")
      }

      :advance
    }
  }

  reader.mark(:method, first, edit marks)
  Posting { flat, kind, amount, note: read_note(reader) }
}

// A name can be several tokens, as "2-101" is in a wing that's called 2.
fn read_flat_name(edit reader: Reader) -> Text {
  no_flat =
    reader.problem("Begin with a flat's number, as in “A-101 paid ₹500”, or with “Interest”.")
  if reader.is_done() { fail no_flat }
  reader.at = 1
  while reader.tokens.get(reader.at)?.start == reader.tokens[reader.at - 1].end
      and (not reader.is_at(:sign) or reader.sees("-|/")) {
    reader.at += 1
  }

  number = read_flat_number(reader.text_of(reader.span_from(0))) else fail no_flat
  number.name()
}

// "₹1, 500" is more likely a slip for ₹1,500 than one rupee and a note.
fn refuse_spaced_figures(reader: Reader, first: Int) {
  figures = "{reader.peek(-1)},{reader.peek(1)}"
  if reader.sees(",")
      and figures.bytes.all(byte => byte.is_digit() or byte is ',' | '.')
      and figures == with_indian_commas(figures.replace(",", "")) {
    fail Reader { ..reader, at: reader.at + 2 }.problem_from(
      first,
      "Take out the space if this is one amount, or else begin the note with a word.",
    )
  }
}

fn read_note(reader: Reader) -> Text {
  if reader.is_done() { return "" }
  if not reader.sees(",") {
    fail reader.problem("A line has just one amount. If this is a note, put a comma before it.")
  }

  unicode.trim(reader.line[reader.tokens[reader.at].end..])
}

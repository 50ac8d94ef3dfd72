// The accounts, read a line at a time.
import ./account_line { Meaning, Posting, Terms, read_account_line }
import ./line { Line }
import ./reader { Mark, Problem, Span, is_remark }

pub type AccountLine = Line<Meaning>

pub fn posting_on(line: AccountLine) -> Posting? {
  if line.outcome is :accepted(:posting(posting)) { posting } else { none }
}

pub fn terms_on(line: AccountLine) -> Terms? {
  if line.outcome is :accepted(:terms(terms)) { terms } else { none }
}

pub type Accounts {
  pub readonly lines: List<AccountLine>,
  pub readonly interest_line: AccountLine?,
}

// What a line means, if it can be read. It's for claims, which can't edit `marks`.
fn meaning_of(text: Str, listed: Set<Text>) -> Meaning? {
  var marks = List<Mark>()
  read_account_line(text, listed, edit marks) catch _ { return none }
}

// A line counts for just what it says. It's flagged only if it can't be read, or if an earlier line
// has given the interest.
spec fn is_accounted_for(
  line: AccountLine,
  interest_line: AccountLine?,
  listed: Set<Text>,
) -> Bool {
  meaning = meaning_of(line.text, listed) else return line.outcome is :flagged(_)
  match meaning {
    :posting(posting) => line.outcome == :accepted(meaning) and listed.has(posting.flat)
    :terms(_) => interest_line is some(first) and match line.outcome {
      :accepted(counted) => counted == meaning and first == line
      :flagged(_) => first.number < line.number
    }
  }
}

// It's given just the names of the listed flats, so nothing else in Flats can have it read again.
pub fn Accounts.new(listed: Set<Text>, texts: [Text]) -> Accounts {
  // No line is dropped or counted twice, whatever it says.
  claim result.lines.map(line => line.text) == texts.filter(text => not is_remark(text))
  claim every line in result.lines { texts.get(line.number) == line.text }
  claim every line in result.lines { is_accounted_for(line, result.interest_line, listed) }
  claim if result.interest_line is some(first) {
    result.lines.has(first) and terms_on(first) is not none
  }

  var lines = List<AccountLine>(), interest_line: AccountLine? = none
  for number, text in texts {
    invariant if interest_line is some(first) { first.number < number }

    if is_remark(text) { continue }
    line = read_line(number, text, interest_line, listed)
    if terms_on(line) is not none { interest_line = line }
    lines.push(line)
  }

  Accounts { lines, interest_line }
}

fn read_line(
  number: Int,
  text: Str,
  interest_line: AccountLine?,
  listed: Set<Text>,
) -> AccountLine {
  var marks = List<Mark>()
  meaning = read_account_line(text, listed, edit marks) catch problem {
    return Line { number, text, marks, outcome: :flagged(problem) }
  }

  if meaning is :terms(_) and interest_line is some(first) {
    problem = Problem {
      message: "The interest is already given, on line {first.number + 1}. Keep just one of them.",
      span: Span { start: 0, end: text.size },
    }

    return Line { number, text, marks, outcome: :flagged(problem) }
  }

  Line { number, text, marks, outcome: :accepted(meaning) }
}

pub fn Accounts.is_empty(self) -> Bool { @lines.is_empty() }

pub fn Accounts.postings(self) -> List<Posting> {
  // No line that's counted for a flat is left out.
  claim every line in @lines {
    if line.outcome is :accepted(:posting(posting)) { result.has(posting) }
  }

  claim result.size == @lines.count(line => line.outcome is :accepted(:posting(_)))

  @lines.filter_map(line => posting_on(line))
}

pub fn Accounts.terms(self) -> Terms? { terms_on(try @interest_line) }

pub fn Accounts.line(self, number: Int) -> AccountLine? {
  @lines.first_where(line => line.number == number)
}

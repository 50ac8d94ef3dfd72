// The accounts, read a line at a time.
import ./account_line { Meaning, Posting, Terms, read_account_line }
import ./reader { Mark, Problem, Span, is_remark }
import ./register { Register }

pub type Standing = counted(Meaning) | flagged(Problem)

// Lines count from 0.
pub data AccountLine { key line: Int, sentence: Text, marks: List<Mark>, outcome: Standing }

pub fn AccountLine.posting(self) -> Posting? {
  if @outcome is :counted(:posting(posting)) { posting } else { none }
}

pub fn AccountLine.terms(self) -> Terms? {
  if @outcome is :counted(:terms(terms)) { terms } else { none }
}

pub type Accounts {
  pub readonly lines: List<AccountLine>,
  pub readonly interest_line: AccountLine?,
}

// What a line means, if it can be read. It's for claims, which can't edit `marks`.
fn meaning_of(sentence: Str, register: Register) -> Meaning? {
  var marks = List<Mark>()
  read_account_line(sentence, register, edit marks) catch _ { return none }
}

// A line counts for just what it says. It's flagged only if it can't be read, or if an earlier line
// has given the interest.
spec fn is_accounted_for(
  entry: AccountLine,
  interest_line: AccountLine?,
  register: Register,
) -> Bool {
  meaning = meaning_of(entry.sentence, register) else return entry.outcome is :flagged(_)
  match meaning {
    :posting(posting) =>
      entry.outcome == :counted(meaning) and register.line_of_name.has(posting.flat)
    :terms(_) => interest_line is some(first) and match entry.outcome {
      :counted(counted) => counted == meaning and first == entry
      :flagged(_) => first.line < entry.line
    }
  }
}

pub fn Accounts.new(register: Register, lines: [Text]) -> Accounts {
  // No line is dropped or counted twice, whatever it says.
  claim result.lines.map(entry => entry.sentence) == lines.filter(text => not is_remark(text))
  claim every entry in result.lines { lines.get(entry.line) == entry.sentence }
  claim every entry in result.lines { is_accounted_for(entry, result.interest_line, register) }
  claim if result.interest_line is some(first) {
    result.lines.has(first) and first.terms() is not none
  }

  var entries = List<AccountLine>(), interest_line: AccountLine? = none
  for line, sentence in lines {
    invariant if interest_line is some(first) { first.line < line }

    if is_remark(sentence) { continue }
    entry = read_entry(line, sentence, interest_line, register)
    if entry.terms() is not none { interest_line = entry }
    entries.push(entry)
  }

  Accounts { lines: entries, interest_line }
}

fn read_entry(
  line: Int,
  sentence: Str,
  interest_line: AccountLine?,
  register: Register,
) -> AccountLine {
  var marks = List<Mark>()
  meaning = read_account_line(sentence, register, edit marks) catch problem {
    return AccountLine { line, sentence, marks, outcome: :flagged(problem) }
  }

  if meaning is :terms(_) and interest_line is some(first) {
    problem = Problem {
      message: "The interest is already given, on line {first.line + 1}. Keep just one of them.",
      span: Span { start: 0, end: sentence.size },
    }

    return AccountLine { line, sentence, marks, outcome: :flagged(problem) }
  }

  AccountLine { line, sentence, marks, outcome: :counted(meaning) }
}

pub fn Accounts.is_empty(self) -> Bool { @lines.is_empty() }

pub fn Accounts.postings(self) -> List<Posting> {
  // No line that's counted for a flat is left out.
  claim every entry in @lines {
    if entry.outcome is :counted(:posting(posting)) { result.has(posting) }
  }

  claim result.size == @lines.count(entry => entry.outcome is :counted(:posting(_)))

  @lines.filter_map(entry => entry.posting())
}

pub fn Accounts.terms(self) -> Terms? { @interest_line?.terms() }

pub fn Accounts.flagged_count(self) -> Int { @lines.count(entry => entry.outcome is :flagged(_)) }

pub fn Accounts.entry_on(self, line: Int) -> AccountLine? {
  @lines.first_where(entry => entry.line == line)
}

// What the editor shows of each line: its colored pieces, and a note in the margin.
import ./accounts { Accounts }
import ./flat { floor_name }
import ./ledger { Ledger }
import ./money { in_figures }
import ./reader { Mark, Problem, Role }
import ./register { Register }
import ./sheet { lines_of }
import ./wording { describe_rate }

pub data Piece { text: Text, role: Role? = none }

pub type Status = remark | understood | flagged

pub data ColoredLine { pieces: List<Piece>, status: Status = :remark, note: Text = "" }

pub fn color_expenses(text: Str, ledger: Ledger) -> List<ColoredLine> {
  var colored = lines_of(text).map(line => as_remark(line))
  for expense in ledger.expenses {
    colored[expense.line] = match expense.outcome {
      :billed(split) => as_understood(expense.sentence, expense.marks, in_figures(split.total))
      :flagged(problem) => as_flagged(expense.sentence, expense.marks, problem)
    }
  }

  colored
}

pub fn color_flats(text: Str, register: Register) -> List<ColoredLine> {
  lines = lines_of(text)
  var colored = lines.map(line => as_remark(line))
  for entry in register.entries {
    line = lines[entry.line]
    colored[entry.line] = match entry.outcome {
      :listed(at) =>
        as_understood(line, entry.marks, "{floor_name(register.flats[at].floor)} floor")
      :flagged(problem) => as_flagged(line, entry.marks, problem)
    }
  }

  colored
}

pub fn color_accounts(text: Str, accounts: Accounts) -> List<ColoredLine> {
  var colored = lines_of(text).map(line => as_remark(line))
  for entry in accounts.lines {
    (line, marks) = (entry.sentence, entry.marks)
    colored[entry.line] = match entry.outcome {
      :counted(:posting(posting)) => as_understood(line, marks, in_figures(posting.amount))
      :counted(:terms(terms)) => as_understood(line, marks, describe_rate(terms))
      :flagged(problem) => as_flagged(line, marks, problem, note: "Not counted")
    }
  }

  colored
}

fn as_remark(line: Str) -> ColoredLine { ColoredLine { pieces: [Piece { text: line }] } }

fn as_understood(line: Str, marks: [Mark], note: Str) -> ColoredLine {
  ColoredLine { pieces: cut_up(line, marks), status: :understood, note }
}

fn as_flagged(
  line: Str,
  take marks: List<Mark>,
  problem: Problem,
  note: Str = "Not billed",
) -> ColoredLine {
  marks.push(Mark { role: :mistake, span: problem.span })
  ColoredLine { pieces: cut_up(line, marks), status: :flagged, note }
}

// Where marks overlap, the later one wins.
pub fn cut_up(line: Str, marks: [Mark]) -> List<Piece> {
  var edges: List<Int> = [line.size]
  for mark in marks { edges.extend([mark.span.start, mark.span.end]) }

  var pieces = List<Piece>(), start = 0
  for end in edges.sorted() {
    if end == start { continue }
    mark = marks.last_where(mark => mark.span.start <= start < mark.span.end)
    pieces.push(Piece { text: line[start..end], role: mark?.role })
    start = end
  }

  pieces
}

// What the editor shows of each line: its colored pieces, and a note in the margin.
import ./accounts { Accounts }
import ./flat { floor_name }
import ./ledger { Ledger }
import ./line { Line, verdict }
import ./money { in_figures }
import ./reader { Mark, Role }
import ./register { Register }
import ./sheet { Part, lines_of }
import ./wording { describe_rate }

pub data Piece { text: Text, role: Role? = none }

pub type Status = remark | understood | flagged

pub data ColoredLine { pieces: List<Piece>, status: Status = :remark, note: Text = "" }

pub fn color_expenses(text: Str, ledger: Ledger) -> List<ColoredLine> {
  var colored = as_remarks(text)
  for expense in ledger.expenses {
    color(edit colored, :expenses, expense.line, split => in_figures(split.total))
  }

  colored
}

pub fn color_flats(text: Str, register: Register) -> List<ColoredLine> {
  var colored = as_remarks(text)
  for line in register.lines {
    color(edit colored, :flats, line, at => "{floor_name(register.flats[at].floor)} floor")
  }

  colored
}

pub fn color_accounts(text: Str, accounts: Accounts) -> List<ColoredLine> {
  var colored = as_remarks(text)
  for line in accounts.lines {
    color(edit colored, :accounts, line, meaning => match meaning {
      :posting(posting) => in_figures(posting.amount)
      :terms(terms) => describe_rate(terms)
    })
  }

  colored
}

fn as_remarks(text: Str) -> List<ColoredLine> {
  lines_of(text).map(line => ColoredLine { pieces: [Piece { text: line }] })
}

fn color<T>(edit colored: List<ColoredLine>, part: Part, line: Line<T>, note: fn(T) -> Text) {
  colored[line.number] = match line.outcome {
    :accepted(value) => ColoredLine {
      pieces: cut_up(line.text, line.marks),
      status: :understood,
      note: note(value),
    }
    :flagged(problem) => ColoredLine {
      pieces: cut_up(line.text, line.marks + [Mark { role: :mistake, span: problem.span }]),
      status: :flagged,
      note: verdict(part),
    }
  }
}

// Where marks overlap, the later one wins.
pub fn cut_up(line: Str, marks: [Mark]) -> List<Piece> {
  var edges: List<Int> = [line.size]
  for mark in marks { edges.extend([mark.span.start, mark.span.end]) }

  var pieces = List<Piece>(), start = 0
  for end in edges.sorted() {
    if end == start { continue }
    mark = marks.last_where(mark => mark.span.start <= start < mark.span.end)
    pieces.push(Piece { text: line[start..end], role: mark?.role })
    start = end
  }

  pieces
}

// Gathers the flagged lines of the whole sheet, for all that lists or counts them.
import ./accounts { Accounts }
import ./ledger { Ledger }
import ./line { Line }
import ./money { Amount }
import ./register { Register }
import ./sheet { Part }

// Only an expense has a title of its own, or a total.
pub data FlaggedLine {
  part: Part,
  number: Int,
  text: Text,
  reason: Text,
  title: Text,
  total: Amount? = none,
}

// The expenses come first, and then the flats and the accounts.
pub fn flagged_lines(ledger: Ledger, register: Register, accounts: Accounts) -> List<FlaggedLine> {
  expenses = ledger.flagged().filter_map(expense => FlaggedLine {
    ..try if_flagged(:expenses, expense.line),
    title: expense.title(),
    total: expense.gist.total,
  })

  expenses
    + register.lines.filter_map(line => if_flagged(:flats, line))
    + accounts.lines.filter_map(line => if_flagged(:accounts, line))
}

fn if_flagged<T>(part: Part, line: Line<T>) -> FlaggedLine? {
  :flagged(problem) = line.outcome else return none
  FlaggedLine {
    part,
    number: line.number,
    text: line.text,
    reason: problem.message,
    title: "Line {line.number + 1} of the {part.name}",
  }
}

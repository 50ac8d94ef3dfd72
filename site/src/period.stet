// Closes a period, and writes the sheet that the next one starts from.
import ./accounts { Accounts }
import ./flagged_lines { flagged_lines }
import ./flat { names_of }
import ./ledger { Ledger }
import ./money { in_figures, max_amount }
import ./register { read_register }
import ./sheet { Letterhead, Sheet, lines_of }
import ./statement { Statement, Sum, draw_up }

// What one flat takes into the next period.
data Carried { arrears: Sum, interest: Sum, advance: Sum }

fn carry(closing: Statement) -> Carried {
  spec settled =
    closing.total(:advance).units + closing.total(:payment).units + closing.total(:credit).units

  // Not a paisa is lost or made.
  claim result.arrears.units + result.interest.units - result.advance.units
    == closing.balance().units

  // Money settles interest first, and the interest that it doesn't settle stays interest.
  claim result.interest.units
    == max(closing.total(:old_interest).units + closing.interest().units - settled, 0)

  // Nothing but charges is ever added to the arrears, which are all that can bear interest.
  claim result.arrears.units <= closing.total(:arrears).units + closing.charges.units

  // A flat is never both ahead and behind.
  claim result.advance == 0 or (result.arrears == 0 and result.interest == 0)

  money = closing.total(:advance) + closing.total(:payment) + closing.total(:credit)
  interest = closing.total(:old_interest) + closing.interest()
  to_interest = min(money, interest)
  rest = closing.total(:arrears) + closing.charges - (money - to_interest)
  Carried { arrears: max(rest, 0), interest: interest - to_interest, advance: max(-rest, 0) }
}

// No line can have more than an expense can.
fn Carried.is_over_limit(self) -> Bool {
  claim result == (max(@arrears, max(@interest, @advance)) > 1_000_000_000)

  @arrears > max_amount or @interest > max_amount or @advance > max_amount
}

fn Carried.as_lines(self, flat: Str) -> List<Text> {
  var lines = List<Text>()
  if @arrears > 0 { lines.push("{flat} owes {in_figures(@arrears)}") }
  if @interest > 0 { lines.push("{flat} owes {in_figures(@interest)} interest") }
  if @advance > 0 { lines.push("{flat} has {in_figures(@advance)} in advance") }
  lines
}

// What a sheet comes to.
data WorkedSheet { statements: List<Statement>, interest_line: Text?, flagged_count: Int }

fn work_out(sheet: Sheet) -> WorkedSheet {
  register = read_register(lines_of(sheet.flats))
  ledger = Ledger(register.flats, lines_of(sheet.expenses))
  accounts = Accounts(names_of(register.flats), lines_of(sheet.accounts))
  WorkedSheet {
    statements: draw_up(ledger.bills(), accounts),
    interest_line: accounts.interest_line?.text,
    flagged_count: flagged_lines(ledger, register, accounts).size,
  }
}

// The flat brings forward exactly its closing balance, and none of its interest has turned into
// arrears.
spec fn is_brought_forward(opened: Statement, closed: Statement) -> Bool {
  opened.flat == closed.flat
    and opened.brought_forward() == closed.balance()
    and opened.total(:old_interest) == carry(closed).interest
    and opened.total(:arrears).units <= closed.total(:arrears).units + closed.charges.units
}

spec fn are_brought_forward(opening: [Statement], closing: [Statement]) -> Bool {
  opening.size == closing.size
    and every at, closed in closing { is_brought_forward(opening[at], closed) }
}

pub type Refusal = flagged(count: Int) | over_limit(flat: Text)

pub fn next_period(sheet: Sheet) -> Sheet fails Refusal {
  spec closing = work_out(sheet)
  claim fails
    == (closing.flagged_count > 0
      or any statement in closing.statements { carry(statement).is_over_limit() })

  claim if succeeds {
    are_brought_forward(work_out(result).statements, closing.statements)
  }

  claim if succeeds {
    result.expenses == sheet.expenses
      and result.flats == sheet.flats
      and result.letterhead == Letterhead { ..sheet.letterhead, period: "", due: "" }
  }

  WorkedSheet { statements, interest_line, flagged_count } = work_out(sheet)
  if flagged_count > 0 { fail :flagged(flagged_count) }
  if statements.first_where(statement => carry(statement).is_over_limit()) is some(statement) {
    fail :over_limit(statement.flat)
  }

  var lines = statements.flat_map(statement => carry(statement).as_lines(statement.flat))
  if interest_line is some(line) { lines.insert(0, line) }
  next = Sheet {
    ..sheet,
    accounts: lines.join("\n"),
    letterhead: Letterhead { ..sheet.letterhead, period: "", due: "" },
  }

  // The proofs don't know what words mean, so the new lines are read back before they're relied on.
  if not follows_on(work_out(next).statements, statements) {
    panic("the next period's accounts don't read back as they were written")
  }

  next
}

fn follows_on(opening: [Statement], closing: [Statement]) -> Bool {
  claim if result { are_brought_forward(opening, closing) }

  if opening.size != closing.size { return false }
  for at, closed in closing {
    opened = opening[at]
    brought = Carried {
      arrears: opened.total(:arrears),
      interest: opened.total(:old_interest),
      advance: opened.total(:advance),
    }

    if opened.flat != closed.flat or brought != carry(closed) { return false }
    if opened.brought_forward() != closed.balance() { return false }
  }

  true
}

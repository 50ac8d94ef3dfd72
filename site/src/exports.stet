// The bills as text to take elsewhere: a spreadsheet for the auditor, and a message for a
// household.
import csv
import ./accounts { Accounts }
import ./flagged_lines { FlaggedLine, flagged_lines }
import ./ledger { Bill, Ledger }
import ./line { verdict }
import ./money { Rupees, in_figures, in_words }
import ./register { Register }
import ./sheet { Letterhead }
import ./statement { Statement, draw_up }
import ./wording { account_rows, advance_notice, draft_notice, new_interest }

// There's a row for each flat and a column for each expense, and then columns for any accounts.
// Flagged lines are listed underneath.
pub fn as_spreadsheet(ledger: Ledger, register: Register, accounts: Accounts) -> Text {
  var headings: List<Text> = ["Flat", "Household", "Total"]
  var totals: List<Text> = ["Total", "", ledger.billed_total().text()]
  var rows = List<List<Text>>()
  bills = ledger.bills()
  for bill in bills {
    rows.push([bill.flat.name, bill.flat.household, bill.total.text()])
  }

  for expense in ledger.expenses {
    :accepted(split) = expense.line.outcome else continue
    headings.push(expense.title())
    totals.push(split.total.text())
    for position, share in split.shares { rows[position].push(share.text()) }
  }

  if not accounts.is_empty() {
    statements = draw_up(bills, accounts)
    for column in AccountColumn.all {
      amounts = statements.map(statement => column.amount(statement))
      headings.push(column.heading)
      totals.push(amounts.sum().text())
      for position, amount in amounts { rows[position].push(amount.text()) }
    }
  }

  var writer = csv.Writer.for_people(',')
  writer.write_row(headings)
  for row in rows + [totals] { writer.write_row(row) }

  for flagged in flagged_lines(ledger, register, accounts) {
    writer.write_row(flagged_row(flagged))
  }

  // Excel only reads "₹" and Marathi names properly after a byte order mark.
  "\u{feff}{writer.take_text()}"
}

table AccountColumn | heading: Str {
  brought_forward   | "Brought forward"
  interest          | "Interest"
  paid              | "Paid"
  credited          | "Credited"
  balance           | "Balance"
}

fn AccountColumn.amount(self, statement: Statement) -> Rupees {
  match self {
    :brought_forward => statement.brought_forward()
    :interest => statement.interest()
    :paid => statement.total(:payment)
    :credited => statement.total(:credit)
    :balance => statement.balance()
  }
}

// A flat's line goes by its number, and any other is quoted.
fn flagged_row(flagged: FlaggedLine) -> List<Text> {
  [
    verdict(flagged.part),
    if flagged.part == :flats { flagged.title } else { flagged.text },
    flagged.reason,
  ]
}

pub fn as_message(
  bill: Bill,
  statement: Statement,
  letterhead: Letterhead,
  flagged_count: Int,
) -> Text {
  var lines: List<Text> = [
    letterhead.society_name(),
    letterhead.heading("Maintenance bill"),
    "Flat {bill.flat.label()}",
    "",
  ]
  for charge in bill.charges { lines.push("{charge.title}: {in_figures(charge.amount)}") }

  for row in account_rows(statement) { lines.push("{row.title}: {row.amount}") }

  if statement.interest() > 0 {
    lines.push("{new_interest}: {in_figures(statement.interest())}")
  }

  payable = statement.payable()
  lines.extend(["", "Total payable: {in_figures(payable)}", in_words(payable)])
  if statement.in_advance() > 0 { lines.push(advance_notice(statement)) }
  if not letterhead.due.is_blank() { lines.push("Due by {letterhead.due}") }
  if not letterhead.note.is_blank() { lines.push(letterhead.note) }
  if flagged_count > 0 { lines.push(draft_notice(flagged_count)) }
  lines.join("\n")
}

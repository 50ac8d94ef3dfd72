import json
import test_tabs { BrowserTab, open_blank_tab }
import ./accounts { Accounts }
import ./example { example_sheet }
import ./flat { Flat, names_of }
import ./ledger { Ledger }
import ./line { Line }
import ./money { Amount, Rupees }
import ./payers_phrase { read_payers }
import ./reader { Mark, Problem, Reader }
import ./register { read_register }
import ./sentence { Gist, read_sentence }
import ./sheet { Letterhead, Sheet, lines_of }
import ./statement { Statement, draw_up }

pub fn listed(flats: Str) -> List<Flat> { read_register(lines_of(flats)).flats }

// A building that's small enough to work out by hand.
pub const small_flats = """
  A-001 Gala Stores, 300 sq ft, shop
  A-101 Kulkarni, 500 sq ft, 1 parking, 3 taps
  B-001 Irani, 500 sq ft, no parking, 3 taps
  B-101 Desai, 700 sq ft, 1 parking, rented, 4 taps
  B-201 Joshi, 1,000 sq ft, 2 parking
  B-301 Nair, 1,000 sq ft, rented
  """

pub const small_building = listed(small_flats)

fn ledger_of(line: Str, flats: Str) -> Ledger { Ledger(listed(flats), [Text(line)]) }

// What the line puts on each flat's bill. A flat that it doesn't charge is left out.
pub fn charges(line: Str, flats: Str = example_sheet.flats) -> Map<Text, Rupees> {
  charged = ledger_of(line, flats).bills().filter(bill => not bill.charges.is_empty())
  Map.of(charged, bill => (bill.flat.name, bill.total))
}

// The words that a flag points out, in brackets, and then its message.
pub fn as_flag(line: Str, problem: Problem) -> Text {
  "[{line[problem.span.start..problem.span.end]}] {problem.message}"
}

pub fn flagged_numbers<T>(lines: [Line<T>]) -> List<Int> {
  lines.filter_map(line => if line.outcome is :flagged(_) { line.number } else { none })
}

pub fn flag(line: Str, flats: Str = example_sheet.flats) -> Text {
  :flagged(problem) = ledger_of(line, flats).expenses[0].line.outcome else return "billed"
  as_flag(line, problem)
}

// The name, the rule and the payers that a sentence gives for the small building, or else its flag.
pub fn read_expense(line: Str) -> Text {
  var gist = Gist {}, marks = List<Mark>()
  rule = read_sentence(line, small_building, edit gist, edit marks) catch problem {
    return as_flag(line, problem)
  }

  "{gist.title.text}|{rule.amount} {rule.method.name} {rule.measure.unit()}|{rule.payers.describe()}"
}

pub fn amount_in(line: Str) -> Amount? {
  var gist = Gist {}, marks = List<Mark>()
  rule = read_sentence(line, small_building, edit gist, edit marks) catch _ { return none }
  rule.amount
}

// The flats of the small building that these words cover, or else their flag.
pub fn covered_by(phrase: Str) -> Text {
  var reader = Reader(phrase)
  payers = read_payers(edit reader, small_building, []) catch problem {
    return as_flag(phrase, problem)
  }

  small_building.filter(flat => payers.covers(flat)).map(flat => flat.name).join(" ")
}

pub const expenses_field = "Expenses, one to a line"
pub const flats_field = "Flats, one to a line"
pub const accounts_field = "Accounts, one entry to a line"

pub const small_expenses = """
  Tax ₹8,00,000 shared by area
  Lift ₹1,000 shared equally among wing B above the ground floor
  Parking ₹300 per parking space
  """

pub const maintenance = "Maintenance ₹10,000 shared by area"

// Their shares of that are ₹3,000, ₹2,000 and ₹5,000.
pub const three_flats = """
  A-101 Kulkarni, 600 sq ft
  A-102 Shah, 400 sq ft
  B-101 Desai, 1,000 sq ft
  """

pub const capped_fund = "Repair fund ₹2 per sq ft, at most ₹1,500 a flat"

pub const march_accounts = """
  Interest 21% a year for 1 month
  A-101 owes ₹5,000
  A-101 owes ₹100 interest
  A-101 paid ₹150, cheque 104233
  A-102 paid Rs 1,500
  A-102 paid ₹1,000, UPI 12 Jan
  B-101 has ₹1,000 in advance
  B-101 credited ₹500, bought the pump's belt
  """

pub fn statements_of(sheet: Sheet) -> List<Statement> {
  register = read_register(lines_of(sheet.flats))
  bills = Ledger(register.flats, lines_of(sheet.expenses)).bills()
  draw_up(bills, Accounts(names_of(register.flats), lines_of(sheet.accounts)))
}

pub fn with_accounts(accounts: Str) -> Sheet {
  Sheet { expenses: maintenance, flats: three_flats, accounts }
}

pub fn open_accounts(accounts: Str = march_accounts) -> BrowserTab {
  open_sheet(maintenance, three_flats, accounts)
}

// Opens the page on a sheet that was saved earlier.
pub fn open_sheet(
  expenses: Str = small_expenses,
  flats: Str = small_flats,
  accounts: Str = "",
) -> BrowserTab {
  letterhead = Letterhead { society: "Tulsi CHS", period: "March 2027", due: "15 March" }
  tab = open_blank_tab()
  tab.store(:local, "sheet", json.encode(Sheet { expenses, flats, accounts, letterhead }))
  tab.visit("/")
  tab
}

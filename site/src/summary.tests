import test_tabs { css, open_tab, role }
import ./example { example_sheet }
import ./fixtures {
  accounts_field, expenses_field, flats_field, open_accounts, open_sheet, small_expenses,
  small_flats,
}

with test_tabs

test "the summary lists each expense and each household, and both add up to the same" {
  tab = open_sheet()
  expect tab.texts(css(".by-expense tbody tr:has(.wrap)")) == [
    "Tax by area 6 ₹8,00,000.00",
    "Lift equally 3 ₹1,000.00",
    "Parking ₹300.00 per parking space 3 ₹1,200.00",
  ]
  expect tab.texts(css(".by-household tbody tr:has(.wrap)")) == [
    "A-001 Gala Stores ₹60,000.00",
    "A-101 Kulkarni ₹1,00,300.00",
    "B-001 Irani ₹1,00,000.00",
    "B-101 Desai ₹1,40,633.34",
    "B-201 Joshi ₹2,00,933.33",
    "B-301 Nair ₹2,00,333.33",
  ]
  expect tab.texts(css(".figures"))
    == ["Total billed ₹8,02,200.00", "Total of 6 bills ₹8,02,200.00"]
  expect tab.texts(css(".by-expense .in-words"))
    == ["Rupees Eight Lakh Two Thousand Two Hundred Only"]
  expect tab.count(css(".flags")) == 0
}

test "an expense that matches no flat is flagged, and its flag leads to the line" {
  tab = open_sheet("Terrace ₹5,000 shared equally among floor 9\n{small_expenses}")
  expect tab.texts(css(".flags li"))
    == ["Terrace ₹5,000.00 No flat matches this, so nobody is billed for it."]
  expect tab.texts(css(".by-expense .figures")) == ["Total billed ₹8,02,200.00"]

  tab.click(role(:tab, "Flats"))
  tab.click("Fix Terrace")
  expect tab.is_focused(expenses_field)
  tab.press("backspace")
  tab.press("3")
  expect tab.count(css(".flags")) == 0
  expect tab.texts(css(".by-expense .figures")) == ["Total billed ₹8,07,200.00"]
}

test "sentences that could be misread are listed with what to write, and bill nobody" {
  lines = """
    Lift ₹900 shared equally among all 3 floors of wing B
    Fund 2 per sq ft, max ₹1,500 per flat
    Tank ₹600 shared equally among wing A shops and flats
    Drain ₹500 shared equally among shops in wing A and wing B ground floor flats
    """
  tab = open_sheet(lines)
  expect tab.texts(css(".flags li")) == [
    "Lift ₹900.00 This number may be a count. Leave it out, as in “all flats” or “wing B”, or say which you mean, as in “flat 3” or “floors 1 to 4”.",
    "Fund 2 per sq ft, max A cap comes last, after an amount of its own, as in “₹2 per sq ft, at most ₹1,500 a flat”. No other wording is read as a cap.",
    "Tank ₹600.00 This takes in every flat of the society. Write just the wing or the floor, as in “wing A” or “the ground floor”, to mean all that's there.",
    "Drain ₹500.00 Write “plus” between these wings if each has its own floors or flats. If all of it is meant for both, put it like “wings A and B”.",
  ]
  expect tab.texts(css(".by-expense .figures")) == ["Total billed ₹0.00"]
}

test "a flat that's listed twice is flagged, and billed once" {
  tab = open_sheet(flats: "{small_flats}\nB-301 Rao, 900 sq ft")
  expect tab.texts(css(".flags li"))
    == ["Line 7 of the flats Flat B-301 is already listed, on line 6."]
  expect tab.texts(css(".by-household .figures")) == ["Total of 6 bills ₹8,02,200.00"]
  expect tab.texts(css(".badge")) == ["1 flagged"]
  tab.click("Fix Line 7 of the flats")
  expect tab.is_focused(flats_field) and tab.has_text(css(".caption"), "already listed")
}

test "with no flats, every expense is flagged" {
  tab = open_sheet(flats: "")
  expect tab.texts(css(".flags h3")) == ["3 lines are not in the bills"]
  expect tab.is_visible("Nothing is billed yet.") and tab.is_visible("No flats are listed yet.")
}

test "lifts that don't say which wing pays are flagged, bill nobody and leave the bills as drafts" {
  lifts = """
    Lift repairs for wing B ₹48,500 shared equally among flats above the ground floor
    Wing B lift repairs ₹48,500 shared equally except the ground floor
    B wing lift ₹48,500 shared equally above the ground floor
    """
  tab = open_sheet(lifts, example_sheet.flats)
  expect tab.texts(css(".flags button"))
    == ["Lift repairs for wing B", "Wing B lift repairs", "B wing lift"]
  expect tab.is_visible("Nothing is billed yet.")
  tab.click("Print bills")
  expect tab.count(css("dialog .draft")) == 27
}

test "sums, counted things, slot numbers and joined flats are flagged like any other line" {
  expenses = """
    Tankers 3 x ₹1,800 shared equally
    Garage ₹2,000 shared equally among parking spaces
    Parking ₹400 per parking space
    """
  flats = """
    A-201\tIyer\t650\tYes
    A-203\tShah\t650\t2
    B-101\tNair\t700\tP-12
    A-101/102 Shah, 1,300 sq ft
    A-101 & 102 Shah, 1,300 sq ft
    101/102 Shah, 1,300 sq ft
    """
  tab = open_sheet(expenses, flats)
  expect tab.texts(css(".flags button")) == [
    "Tankers 3 x",
    "Garage",
    "Line 3 of the flats",
    "Line 4 of the flats",
    "Line 5 of the flats",
    "Line 6 of the flats",
  ]
  expect tab.texts(css(".tower")) == ["Wing A 2 A-201 A-203 1 G"]
  expect tab.texts(css(".by-household tbody tr:has(.wrap)"))
    == ["A-201 Iyer ₹400.00", "A-203 Shah ₹800.00"]
  tab.click("Bills")
  expect tab.texts(css(".draft")) == ["Draft: 6 flagged lines are not yet in the bills."]
}

test "with accounts, each flat has a balance to sort by, and what's due is totaled apart from advances" {
  set_time_limit(120s)
  tab = open_accounts()
  households = css(".by-household tbody tr:has(.wrap)")
  expect tab.texts(css(".figures")) == [
    "Total billed ₹10,000.00",
    "Total of 3 bills ₹10,000.00",
    "Total due ₹11,537.50",
    "Total in advance ₹500.00",
  ]
  tab.click("Balance")
  expect tab.texts(households) == [
    "A-102 Shah ₹2,000.00 ₹500.00 in advance",
    "B-101 Desai ₹5,000.00 ₹3,500.00",
    "A-101 Kulkarni ₹3,000.00 ₹8,037.50",
  ]

  // A large advance sorts below a small debt.
  tab.click(role(:tab, "Accounts"))
  tab.type(accounts_field, "B-101 paid ₹50,000")
  expect tab.texts(css(".by-household td .link")) == ["B-101", "A-102", "A-101"]

  tab.type(accounts_field, "# Nothing yet")
  expect tab.texts(households)
    == ["A-101 Kulkarni ₹3,000.00", "A-102 Shah ₹2,000.00", "B-101 Desai ₹5,000.00"]
  expect tab.texts(css(".figures")) == ["Total billed ₹10,000.00", "Total of 3 bills ₹10,000.00"]
}

test "in the example, one flat's payment leaves every other bill as it was" {
  set_time_limit(120s)
  tab = open_tab("/")
  tab.click("Print bills")
  before = tab.texts(css(".bill"))
  expect tab.texts(css(".bill .figures"))[3] == "Total payable ₹7,560.04"
  tab.click("Close")

  tab.click(role(:tab, "Accounts"))
  expect tab.value(accounts_field) == ""
  tab.type(accounts_field, "A-101 paid ₹7,560.04")
  expect tab.texts(css(".figures strong"))
    == ["₹2,56,200.00", "₹2,56,200.00", "₹2,48,639.96", "₹0.00"]
  tab.click("Print bills")
  expect tab.texts(css(".bill .figures"))[3] == "Total payable ₹0.00"
  expect tab.count(css(".advance")) == 0
  after = tab.texts(css(".bill"))
  expect after[..3] == before[..3] and after[4..] == before[4..]
}

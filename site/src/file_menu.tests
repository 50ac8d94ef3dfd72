import test_tabs { BrowserTab, css, open_tab, role }
import ./fixtures {
  accounts_field, expenses_field, flats_field, march_accounts, open_accounts, open_sheet,
  three_flats, with_accounts, small_expenses,
}
import ./sheet { lines_of }

with test_tabs

test "a treasurer goes from an empty sheet to a bill" {
  set_time_limit(120s)
  tab = open_tab("/")
  tab.click("File")
  tab.click("Start your own society")
  tab.click("Replace")
  expect tab.is_focused(flats_field)
  tab.type(flats_field, "101 Rao, 400 sq ft\n201 Shah, 800 sq ft")
  tab.click("Expenses")
  tab.type(expenses_field, "Paint Rs 1 lakh shared by area")
  tab.click("Open the bill for 201")
  expect tab.texts(css(".masthead")) == ["Housing Society Maintenance bill"]
  expect tab.texts(css(".charge")) == ["Paint ₹66,666.67"]
}

test "README.md's example gives the bills that it shows" {
  set_time_limit(120s)
  tab = open_tab("/")
  for button in ["File", "Start your own society", "Replace"] { tab.click(button) }

  flats = """
    A-101 Kulkarni, 600 sq ft, 1 parking
    A-102 Shah, 400 sq ft
    B-101 Desai, 1,000 sq ft, 2 parking
    """
  expenses = """
    Maintenance ₹10,000 shared by area
    Security ₹1,000 shared equally
    Lift repairs ₹900 shared equally among wing A
    Parking ₹400 per parking space
    """
  tab.type(flats_field, flats)
  tab.click("Expenses")
  tab.type(expenses_field, expenses)
  tab.click("Open the bill for A-101")
  bills: List<Text> = [
    "A-101 Maintenance ₹3,000.00 Security ₹333.34 Lift repairs ₹450.00 Parking ₹400.00 Total payable ₹4,183.34",
    "A-102 Maintenance ₹2,000.00 Security ₹333.33 Lift repairs ₹450.00 Total payable ₹2,783.33",
    "B-101 Maintenance ₹5,000.00 Security ₹333.33 Parking ₹800.00 Total payable ₹6,133.33",
  ]
  for bill in bills {
    expect tab.texts(css(".door-plate, .charge, .figures")).join(" ") == bill
    tab.click("Next bill")
  }
}

test "backing out of the question keeps the sheet" {
  tab = open_sheet()
  tab.click("File")
  tab.click("Load the example")
  tab.press("escape")
  expect tab.value(expenses_field) == small_expenses
}

test "a saved copy opens on another computer, and more than once" {
  first = open_sheet()
  first.click("File")
  first.click("Save a copy")
  [file] = first.downloads() else panic("one file is saved")
  expect file.name == "Charge sheet for March 2027.json"

  tab = open_tab("/", browser: "another")
  tab.add_file(file.name, "application/json", file.body)
  for _ in 0..2 {
    tab.type(expenses_field, "")
    tab.type("Saved copy", file.name)
    tab.click("Replace")
    expect tab.texts(css(".masthead h2, .by-household .figures"))
      == ["Tulsi CHS", "Total of 6 bills ₹8,02,200.00"]
  }
}

test "some other file is turned away" {
  tab = open_sheet()
  tab.add_file("other.json", "application/json", `{"name":"other"}`.bytes)
  tab.type("Saved copy", "other.json")
  expect tab.is_visible("That file isn't a saved charge sheet.")
  expect tab.value(expenses_field) == small_expenses
}

test "undo doesn't bring pieces of a replaced sheet into the new one" {
  tab = open_sheet()
  tab.press_in(expenses_field, "ctrl+a")
  tab.press("backspace")
  tab.click("File")
  tab.click("Load the example")
  tab.click("Replace")
  tab.press("ctrl+z")
  expect tab.value(expenses_field) == example_sheet.expenses
}

fn choose_next_period(tab: BrowserTab) {
  tab.click("File")
  tab.click("Start the next period")
}

fn balances(tab: BrowserTab) -> List<Text> { tab.texts(css(".by-household td:nth-child(4)")) }

const march_balances: List<Text> = ["₹8,037.50", "₹500.00 in advance", "₹3,500.00"]
const april_balances: List<Text> = ["₹11,177.50", "₹1,500.00", "₹8,561.25"]

test "the next period starts once it's agreed to, and the closing sheet is downloaded" {
  set_time_limit(180s)
  tab = open_accounts("")
  tab.click(role(:tab, "Accounts"))
  tab.type(accounts_field, march_accounts)
  march = tab.stored(:local, "sheet")
  choose_next_period(tab)
  expect tab.has_text(css("dialog"), "delete the one-off expenses")
  tab.click("Cancel")
  expect tab.stored(:local, "sheet") == march and tab.downloads().is_empty()

  choose_next_period(tab)
  tab.click("Start")
  tab.click(role(:tab, "Accounts"))
  tab.press_in(accounts_field, "ctrl+z")
  expect tab.texts(css(".margin")) == ["21% a year", "₹8,000.00", "₹37.50", "₹500.00", "₹3,500.00"]
  expect balances(tab) == april_balances
  tab.reload()
  expect balances(tab) == april_balances
  tab.click("Letterhead")
  expect ["Society", "Bills are for", "Due by"].map(field => tab.value(field))
    == ["Tulsi CHS", "", ""]

  [file] = tab.downloads() else panic("one file is saved")
  expect file.name == "Charge sheet for March 2027.json"
  tab.add_file(file.name, "application/json", file.body)
  tab.type("Saved copy", file.name)
  tab.click("Replace")
  expect tab.stored(:local, "sheet") == march and balances(tab) == march_balances
}

test "a next period that's refused says why, and changes nothing" {
  set_time_limit(120s)
  (flats, accounts, reason) = each(
    (
      lines_of(three_flats)[..2].join("\n"),
      Text(march_accounts),
      "2 lines are flagged, so the bills are still drafts.",
    ),
    (
      Text(three_flats),
      Text("A-102 owes ₹100 crore"),
      "Flat A-102 would bring forward an amount over the limit of ₹100 crore.",
    ),
  )
  tab = open_sheet("Paint ₹60 each", flats, accounts)
  kept = tab.stored(:local, "sheet")
  choose_next_period(tab)
  expect tab.is_visible("The next period can't start. {reason}")
  expect not tab.is_visible("Start the next period?")
  expect tab.stored(:local, "sheet") == kept and tab.downloads().is_empty()
}

const changed_notice =
  "The sheet was changed in another tab. Look it over before you start the next period."

test "two tabs that both agree start just one period" {
  set_time_limit(120s)
  first = open_accounts()
  second = open_tab("/")
  for tab in [first, second] { choose_next_period(tab) }

  for tab in [first, second] { tab.click("Start") }

  expect second.is_visible(changed_notice) and not first.is_visible(changed_notice)
  expect balances(first) == april_balances and balances(second) == april_balances
}

test "a payment that another tab enters during the question isn't lost, even if it isn't heard of" {
  set_time_limit(120s)
  tab = open_accounts()
  choose_next_period(tab)
  newer = json.encode(with_accounts("{march_accounts}\nB-101 paid ₹3,500"))
  tab.store(:local, "sheet", newer, is_heard: each(true, false))
  tab.click("Start")
  expect tab.is_visible(changed_notice)
  expect tab.stored(:local, "sheet") == newer and balances(tab)[2] == "₹0.00"
}

test "the next period starts from what's on the page, even if the browser can't save" {
  set_time_limit(120s)
  tab = open_accounts("")
  tab.set_storage_full(true)
  tab.click(role(:tab, "Accounts"))
  tab.type(accounts_field, march_accounts)
  choose_next_period(tab)
  tab.click("Start")
  expect balances(tab) == april_balances
}

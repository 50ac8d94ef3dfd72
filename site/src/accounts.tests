import test_tabs { css, open_blank_tab, role }
import ./fixtures {
  accounts_field, flagged_numbers, flats_field, listed, open_accounts, three_flats,
}
import ./flat { names_of }
import ./sheet { lines_of }

fn read(text: Str, flats: Str = three_flats) -> Accounts {
  Accounts(names_of(listed(flats)), lines_of(text))
}

test "the first interest line that can be read is the only one that counts" {
  accounts = read(
    "Interest 21%\n# Agreed at the AGM\nInterest 9% a year for 1 month\n\nInterest 9% a year for 1 month"
  )
  expect flagged_numbers(accounts.lines) == [0, 4]
  expect accounts.interest_line?.number == 2
}

test "a flat whose line is flagged has no account, but one that's listed twice keeps its own" {
  flats = "A-101 Kulkarni\nA-102, 400 sq ft\nA-102, 500 sq ft"
  expect flagged_numbers(read("A-101 paid ₹5\nA-102 paid ₹5", flats).lines) == [0]
}

test "accounts that are all remarks are empty" {
  expect read("\n# Nothing yet\n").is_empty() and not read("#1").is_empty()
}

test "Accounts is colored, saved and undone like the other parts" with test_tabs {
  set_time_limit(120s)
  tab = open_accounts("# March\nInterest 12.5% a year for 2 months")
  tab.click(role(:tab, "Accounts"))
  tab.press_in(accounts_field, "ctrl+end")
  tab.paste(accounts_field, "\nA-101 owes Rs 100 interest, since May")
  tab.paste(accounts_field, "\nA-101 paid 500")
  expect tab.texts(css(".margin")) == ["", "12.5% a year", "₹100.00", "Not counted"]
  expect tab.texts(css("#line-2 .words span")) == ["A-101", "owes", "Rs 100", "interest"]
  expect tab.texts(css(".as-mistake")) == ["500"]
  tab.press("ctrl+z")
  tab.reload()
  tab.click(role(:tab, "Accounts"))
  expect tab.texts(css(".margin")) == ["", "12.5% a year", "₹100.00"]
}

test "deleting a flat flags its lines in Accounts, and each flag leads to its line" with test_tabs {
  set_time_limit(120s)
  tab = open_accounts()
  tab.click(role(:tab, "Flats"))
  tab.type(flats_field, lines_of(three_flats)[..2].join("\n"))
  expect tab.texts(css(".flags button")) == ["Line 7 of the accounts", "Line 8 of the accounts"]
  tab.click("Fix Line 7 of the accounts")
  expect tab.is_focused(accounts_field)
  expect tab.texts(css(".current .words")) == ["B-101 has ₹1,000 in advance"]
  tab.click("Bills")
  expect tab.texts(css(".draft")) == ["Draft: 2 flagged lines are not yet in the bills."]
}

test "a sheet that was saved without accounts opens with none, whether it's kept or a copy"
    with test_tabs {
  set_time_limit(120s)
  older = `{"expenses":"Paint ₹60 each","flats":"101, 500 sq ft","letterhead":{"society":"Tulsi CHS","address":"","period":"","due":"","note":""}}`
  tab = open_blank_tab()
  tab.store(:local, "sheet", older)
  tab.visit("/")
  tab.add_file("older.json", "application/json", older.bytes)
  for _ in 0..2 {
    expect tab.count(css(".unreadable")) == 0
    expect tab.texts(css(".figures")) == ["Total billed ₹60.00", "Total of 1 bill ₹60.00"]
    tab.click(role(:tab, "Accounts"))
    expect tab.value(accounts_field) == ""
    tab.type(accounts_field, "101 paid ₹60")
    tab.type("Saved copy", "older.json")
    tab.click("Replace")
  }
}

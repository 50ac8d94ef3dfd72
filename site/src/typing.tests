// The page keeps what a key hasn't changed. These check that it keeps nothing else.
import test_tabs { BrowserTab, css, open_blank_tab, role }
import ./fixtures { accounts_field, expenses_field, flats_field, open_accounts, three_flats }
import ./sheet { lines_of }

with test_tabs

fn spreadsheet(tab: BrowserTab) -> List<Text> {
  tab.click("File")
  tab.click("Download a spreadsheet")
  lines_of((tab.downloads().last()?.text() else "").trim().replace("\r", ""))
}

fn bills(tab: BrowserTab) -> List<Text> { tab.texts(css(".by-household tbody td:last-child")) }

test "a new flat shows each letter, is left out while it has no area, and then has its bill" {
  set_time_limit(120s)
  tab = open_accounts("")
  tab.click(role(:tab, "Flats"))
  tab.press_in(flats_field, "ctrl+end")
  tab.press("enter")
  var line = ""
  for key in "B-102 Rao".chars {
    tab.press("{key}")
    line.push_char(key)
    expect tab.texts(css(".current .words")) == [line.trim()]
  }

  expect tab.texts(css(".caption"))[0].starts_with("This line is left out.")
  expect tab.texts(css(".badge")) == ["1 flagged"]
  expect bills(tab) == ["₹3,000.00", "₹2,000.00", "₹5,000.00"]

  for key in ", 500 sq ft".chars { tab.press("{key}") }

  expect tab.count(css(".badge, .flags, .is-flagged")) == 0
  expect bills(tab) == ["₹2,400.00", "₹1,600.00", "₹4,000.00", "₹2,000.00"]
}

test "a change to a household's name reaches its bill and its row of the spreadsheet" {
  set_time_limit(120s)
  tab = open_accounts("")
  tab.click(role(:tab, "Flats"))
  tab.click("Open the bill for A-102")
  tab.type(flats_field, three_flats.replace("Shah", "Shaw"))
  tab.type("Whose bill", "A-102 Shaw")
  expect tab.texts(css(".addressee strong, .bill .figures")) == ["Shaw", "Total payable ₹2,000.00"]
  expect spreadsheet(tab)[2] == "A-102,Shaw,2000.00,2000.00"
}

test "a change to a flagged line reaches the spreadsheet, though its flag is the same" {
  set_time_limit(120s)
  tab = open_accounts("A-101 paid 500")
  tab.click(role(:tab, "Accounts"))
  flag = "Give the amount here, with ₹ or Rs before it, as in “Rs 1,500”."
  for line in ["A-101 paid 500", "A-101 paid 600"] {
    tab.type(accounts_field, line)
    expect tab.texts(css(".flags p")) == [flag]
    expect spreadsheet(tab).last() == "Not counted,{line},\"{flag}\""
  }
}

// The lines, the strip and the summary, then every bill, and then the spreadsheet.
fn all_that_shows(tab: BrowserTab) -> List<Text> {
  shown = tab.texts(css(".line, .as-mistake, .caption, .preview"))
  tab.click("Print bills")
  printed = tab.texts(css(".bill"))
  tab.click("Close")
  shown + printed + spreadsheet(tab)
}

test "after each edit, the page shows what it would if it had just been opened on that text" {
  set_time_limit(180s)

  // Each edit is to a last line, and most of them change just one thing about it.
  (part, field, lines) = each(
    ("Flats", flats_field, "B-1|B-102|B-102 R|B-102 Ra|B-102 Ra, 5|B-102 Ro, 5|B-102 Ro, 6"),
    ("Flats", flats_field, "B-102, 5 sq ft|B-103, 5 sq ft|B-103 R, 5 sq ft|B-101, 5 sq ft|# B-101"),
    ("Flats", flats_field, "B-102, 5 sq ft, shop, AC|B-102, 5 sq ft, AC, shop|B-102, 6 sq ft, AC"),
    ("Expenses", expenses_field, "Gate 5|Gate 6|Gate ₹6 each|Gale ₹6 each|Gale ₹7 each|# Gale"),
    ("Accounts", accounts_field, "A-101 paid ₹5|A-101 paid ₹5, a|A-101 paid ₹5, b|A-102 paid ₹5"),
  )
  tab = open_accounts("B-102 owes ₹90")
  tab.click(role(:tab, part))
  above = tab.value(field)
  fresh = open_blank_tab(browser: "another")
  for line in lines.split('|') {
    tab.type(field, "{above}\n{line}")
    fresh.store(:local, "sheet", tab.stored(:local, "sheet"))
    fresh.visit("/")
    fresh.click(role(:tab, part))
    fresh.press_in(field, "ctrl+end")
    expect (line, all_that_shows(tab)) == (line, all_that_shows(fresh))
  }
}

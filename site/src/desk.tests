import test_tabs { css, open_tab, role }
import ./example { example_sheet }
import ./fixtures { expenses_field, flats_field, open_sheet }

with test_tabs

test "each part of a sentence is colored, and its total is in the margin" {
  tab = open_sheet()
  tab.type(expenses_field, "पाणी ₹50 per tap for wing B")
  expect tab.texts(css(".words span")) == ["पाणी", "₹50", "per tap", "wing B"]
  expect tab.texts(css(".words .as-payers")) == ["wing B"]
  expect tab.texts(css(".margin")) == ["₹350.00"]
}

test "a mistake is underlined where it is" {
  tab = open_sheet()
  tab.type(expenses_field, "Water ₹50 shared equally except shpos")
  expect tab.texts(css(".words .as-mistake")) == ["shpos"]
  expect tab.texts(css(".margin")) == ["Not billed"]
}

test "each flat's floor is in the margin" {
  tab = open_sheet()
  tab.click(role(:tab, "Flats"))
  tab.type(flats_field, "A-1201, 500 sq ft\nA-7, 500 sq ft")
  expect tab.texts(css(".margin")) == ["12th floor", "Not billed"]
}

test "the phrasebook opens and closes" {
  tab = open_sheet()
  tab.click("How to write")
  expect tab.is_visible("Who pays")
  expect tab.has_text(css(".phrasebook"), "A-101 owes ₹100 interest")
  expect tab.has_text(css(".phrasebook"), "Repair fund ₹2 per sq ft, at most ₹1,500 a flat")
  tab.press("escape")
  expect not tab.is_visible("Who pays")
}

test "the letterhead is on the bill" {
  tab = open_sheet()
  tab.click("Letterhead")
  tab.type("Society", "Mogra CHS")
  tab.type("Address", "Mahim")
  tab.type("Bills are for", "")
  tab.type("Due by", "Friday")
  tab.type("Note on every bill", "Pay by UPI.")
  tab.click("Bills")
  expect tab.texts(css(".masthead, .bill footer"))
    == ["Mogra CHS Mahim Maintenance bill", "Due by Friday Pay by UPI."]
}

test "undo takes back an edit, and its charges" {
  tab = open_sheet()
  tab.press_in(expenses_field, "ctrl+a")
  tab.press("backspace")
  expect tab.is_visible("Nothing is billed yet.")
  tab.press("ctrl+z")
  expect tab.texts(css(".margin")) == ["₹8,00,000.00", "₹1,000.00", "₹1,200.00"]
}

test "a deleted list of flats can be undone after a visit to the other parts" {
  set_time_limit(120s)
  tab = open_tab("/")
  tab.click(role(:tab, "Flats"))
  tab.press_in(flats_field, "ctrl+a")
  tab.press("backspace")
  tab.click(role(:tab, "Expenses"))
  tab.press_in(expenses_field, "ctrl+end")
  tab.paste(expenses_field, "\nPaint ₹2,700 shared equally")
  tab.click(role(:tab, "Letterhead"))
  tab.click(role(:tab, "Flats"))
  for _ in 0..=10 {
    tab.press("ctrl+z")
    expect tab.value(flats_field) == example_sheet.flats
    expect tab.texts(css(".by-expense .figures")) == ["Total billed ₹2,58,900.00"]
  }

  tab.reload()
  expect tab.texts(css(".by-expense .figures")) == ["Total billed ₹2,58,900.00"]
  expect tab.value(expenses_field) == "{example_sheet.expenses}\nPaint ₹2,700 shared equally"
}

test "undo takes back a run of typing, and puts the cursor where that began" {
  tab = open_sheet("पाणी ₹50 per tap\nGate ₹60 each")
  tab.press_in(expenses_field, "ctrl+home")
  for key in ["end", "1", "enter", "2"] { tab.press(key) }

  for section in ["Flats", "Expenses"] { tab.click(role(:tab, section)) }

  tab.press("ctrl+z")
  expect tab.texts(css(".current .words")) == ["पाणी ₹50 per tap"]
  tab.press("s")
  expect tab.value(expenses_field) == "पाणी ₹50 per taps\nGate ₹60 each"
}

test "the letterhead has its own undo" {
  tab = open_sheet()
  tab.type(expenses_field, "Paint")
  tab.click("Letterhead")
  tab.press_in("Society", "ctrl+a")
  tab.press("backspace")
  for _ in 0..3 { tab.press("ctrl+z") }

  expect tab.value("Society") == "Tulsi CHS"
  tab.click(role(:tab, "Expenses"))
  expect tab.value(expenses_field) == "Paint"
}

test "an undo that the browser begins is a step of the same history" {
  tab = open_sheet("Paint")
  tab.press_in(expenses_field, "ctrl+a")
  tab.press("backspace")

  // The page doesn't hear keys in a dialog, so this one arrives as a menu's Undo would.
  tab.click("How to write")
  tab.press("ctrl+z")
  tab.press("escape")
  expect tab.value(expenses_field) == "Paint"
  tab.press("meta+shift+z")
  expect tab.value(expenses_field) == ""
}

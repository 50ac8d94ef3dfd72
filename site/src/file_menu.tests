import test_tabs { css, open_tab }
import ./fixtures { expenses_field, flats_field, open_sheet, small_expenses }

with test_tabs

test "a treasurer goes from an empty sheet to a bill" {
  set_time_limit(120s)
  tab = open_tab("/")
  tab.click("File")
  tab.click("Start your own society")
  tab.click("Replace")
  expect tab.is_focused(flats_field)
  tab.type(flats_field, "101 Rao, 400 sq ft\n201 Shah, 800 sq ft")
  tab.click("Expenses")
  tab.type(expenses_field, "Paint Rs 1 lakh shared by area")
  tab.click("Open the bill for 201")
  expect tab.texts(css(".masthead")) == ["Housing Society Maintenance bill"]
  expect tab.texts(css(".charge")) == ["Paint ₹66,666.67"]
}

test "backing out of the question keeps the sheet" {
  tab = open_sheet()
  tab.click("File")
  tab.click("Load the example")
  tab.press("escape")
  expect tab.value(expenses_field) == small_expenses
}

test "a saved copy opens on another computer, and more than once" {
  first = open_sheet()
  first.click("File")
  first.click("Save a copy")
  [file] = first.downloads() else panic("one file is saved")
  expect file.name == "Charge sheet for March 2027.json"

  tab = open_tab("/", browser: "another")
  tab.add_file(file.name, "application/json", file.body)
  for _ in 0..2 {
    tab.type(expenses_field, "")
    tab.type("Saved copy", file.name)
    tab.click("Replace")
    expect tab.texts(css(".masthead h2, .by-household .figures"))
      == ["Tulsi CHS", "Total of 6 bills ₹8,02,200.00"]
  }
}

test "some other file is turned away" {
  tab = open_sheet()
  tab.add_file("other.json", "application/json", `{"name":"other"}`.bytes)
  tab.type("Saved copy", "other.json")
  expect tab.is_visible("That file isn't a saved charge sheet.")
  expect tab.value(expenses_field) == small_expenses
}

test "undo doesn't bring pieces of a replaced sheet into the new one" {
  tab = open_sheet()
  tab.press_in(expenses_field, "ctrl+a")
  tab.press("backspace")
  tab.click("File")
  tab.click("Load the example")
  tab.click("Replace")
  tab.press("ctrl+z")
  expect tab.value(expenses_field) == example_sheet.expenses
}

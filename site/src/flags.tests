import test_tabs { BrowserTab, css, role }
import ./fixtures { maintenance, open_sheet, three_flats }

with test_tabs

fn open_with_a_flag_in_each_part() -> BrowserTab {
  open_sheet(
    "{maintenance}\nGate ₹900 shared equally among wing C",
    "{three_flats}\nB-102 Rao",
    "A-102 owes ₹90\n# Paid\nA-101 paid 500",
  )
}

test "the summary, the spreadsheet and the next period all have the same flagged lines" {
  set_time_limit(120s)
  tab = open_with_a_flag_in_each_part()
  expect tab.texts(css(".badge")) == ["3 flagged"]
  expect tab.texts(css(".flags li")) == [
    "Gate ₹900.00 No flat is in wing C.",
    "Line 4 of the flats Flat B-102 needs a comma and then an area, such as “650 sq ft”.",
    "Line 3 of the accounts Give the amount here, with ₹ or Rs before it, as in “Rs 1,500”.",
  ]

  tab.click("File")
  tab.click("Download a spreadsheet")
  expect tab.downloads()[0].text().lines()[5..] == [
    "Not billed,Gate ₹900 shared equally among wing C,No flat is in wing C.",
    `Not billed,Line 4 of the flats,"Flat B-102 needs a comma and then an area, such as “650 sq ft”."`,
    `Not counted,A-101 paid 500,"Give the amount here, with ₹ or Rs before it, as in “Rs 1,500”."`,
  ]

  tab.click("File")
  tab.click("Start the next period")
  expect tab.screen().contains("The next period can't start. 3 lines are flagged")
}

test "each part stays on the line that its flag led to, and Letterhead has the expense's strip" {
  set_time_limit(120s)
  tab = open_with_a_flag_in_each_part()
  for title in ["Gate", "Line 4 of the flats", "Line 3 of the accounts"] {
    tab.click("Fix {title}")
  }

  parts: List<(Text, List<Text>, Text)> = [
    ("Expenses", ["Gate ₹900 shared equally among wing C"], "Gate isn't billed."),
    ("Flats", ["B-102 Rao"], "This line is left out."),
    ("Accounts", ["A-101 paid 500"], "This line isn't counted."),
    ("Letterhead", [], "Gate isn't billed."),
  ]
  for (part, current, strip) in parts {
    tab.click(role(:tab, part))
    expect tab.texts(css(".current .words")) == current
    expect tab.texts(css(".caption strong")) == [strip]
  }
}

import test_tabs { css, role }
import ./fixtures { expenses_field, flats_field, open_sheet, small_expenses, small_flats }

with test_tabs

test "the summary lists each expense and each household, and both add up to the same" {
  tab = open_sheet()
  expect tab.texts(css(".by-expense tbody tr:has(.wrap)")) == [
    "Tax by area 6 ₹8,00,000.00",
    "Lift equally 3 ₹1,000.00",
    "Parking ₹300.00 per parking space 3 ₹1,200.00",
  ]
  expect tab.texts(css(".by-household tbody tr:has(.wrap)")) == [
    "A-001 Gala Stores ₹60,000.00",
    "A-101 Kulkarni ₹1,00,300.00",
    "B-001 Irani ₹1,00,000.00",
    "B-101 Desai ₹1,40,633.34",
    "B-201 Joshi ₹2,00,933.33",
    "B-301 Nair ₹2,00,333.33",
  ]
  expect tab.texts(css(".figures"))
    == ["Total billed ₹8,02,200.00", "Total of 6 bills ₹8,02,200.00"]
  expect tab.texts(css(".by-expense .in-words"))
    == ["Rupees Eight Lakh Two Thousand Two Hundred Only"]
  expect tab.count(css(".flags")) == 0
}

test "an expense that matches no flat is flagged, and its flag leads to the line" {
  tab = open_sheet("Terrace ₹5,000 shared equally among floor 9\n{small_expenses}")
  expect tab.texts(css(".flags li"))
    == ["Terrace ₹5,000.00 No flat matches this, so nobody is billed for it."]
  expect tab.texts(css(".by-expense .figures")) == ["Total billed ₹8,02,200.00"]

  tab.click(role(:tab, "Flats"))
  tab.click("Fix Terrace")
  expect tab.is_focused(expenses_field)
  tab.press("backspace")
  tab.press("3")
  expect tab.count(css(".flags")) == 0
  expect tab.texts(css(".by-expense .figures")) == ["Total billed ₹8,07,200.00"]
}

test "a flat that's listed twice is flagged, and billed once" {
  tab = open_sheet(flats: "{small_flats}\nB-301 Rao, 900 sq ft")
  expect tab.texts(css(".flags li"))
    == ["Line 7 of the flats Flat B-301 is already listed, on line 6."]
  expect tab.texts(css(".by-household .figures")) == ["Total of 6 bills ₹8,02,200.00"]
  expect tab.texts(css(".badge")) == ["1 flagged"]
  tab.click("Fix Line 7 of the flats")
  expect tab.is_focused(flats_field) and tab.has_text(css(".caption"), "already listed")
}

test "with no flats, every expense is flagged" {
  tab = open_sheet(flats: "")
  expect tab.texts(css(".flags h3")) == ["3 lines are not in the bills"]
  expect tab.is_visible("Nothing is billed yet.") and tab.is_visible("No flats are listed yet.")
}

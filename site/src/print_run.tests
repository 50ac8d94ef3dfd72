import test_tabs { css }
import ./fixtures { expenses_field, open_sheet }

with test_tabs

test "every bill is printed, with the rule and the working under each charge" {
  tab = open_sheet()
  tab.click("Print bills")
  tab.set_printing(true)
  expect tab.texts(css(".door-plate")) == ["A-001", "A-101", "B-001", "B-101", "B-201", "B-301"]
  expect tab.texts(css("[aria-label='Bill for B-301'] li")) == [
    "Tax ₹2,00,000.00 Tax ₹8,00,000 shared by area ₹8,00,000.00 × 1,000 sq ft ÷ 4,000 sq ft = ₹2,00,000.00",
    "Lift ₹333.33 Lift ₹1,000 shared equally among wing B above the ground floor ₹1,000.00 ÷ 3 flats = ₹333.3333…",
  ]
  expect not tab.is_visible(expenses_field) and not tab.is_visible("Close")
}

test "printing the page itself gives just the preview" {
  tab = open_sheet()
  tab.set_printing(true)
  expect tab.is_visible("Total of 6 bills")
  expect not tab.is_visible(expenses_field) and not tab.is_visible("Print bills")
}

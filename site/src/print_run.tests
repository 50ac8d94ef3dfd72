import test_tabs { css }
import ./fixtures { capped_fund, expenses_field, open_accounts, open_sheet, three_flats }

with test_tabs

test "every bill is printed, with the rule and the working under each charge" {
  tab = open_sheet()
  tab.click("Print bills")
  tab.set_printing(true)
  expect tab.texts(css(".door-plate")) == ["A-001", "A-101", "B-001", "B-101", "B-201", "B-301"]
  expect tab.texts(css("[aria-label='Bill for B-301'] li")) == [
    "Tax ₹2,00,000.00 Tax ₹8,00,000 shared by area ₹8,00,000.00 × 1,000 sq ft ÷ 4,000 sq ft = ₹2,00,000.00",
    "Lift ₹333.33 Lift ₹1,000 shared equally among wing B above the ground floor ₹1,000.00 ÷ 3 flats = ₹333.3333…",
  ]
  expect not tab.is_visible(expenses_field) and not tab.is_visible("Close")
}

test "a capped charge is printed with what it would have been, and the cap" {
  tab = open_sheet(capped_fund, three_flats)
  tab.click("Print bills")
  tab.set_printing(true)
  expect tab.texts(css(".printed")) == [
    "Repair fund ₹1,200.00 {capped_fund} ₹2.00 × 600 sq ft = ₹1,200.00",
    "Repair fund ₹800.00 {capped_fund} ₹2.00 × 400 sq ft = ₹800.00",
    "Repair fund ₹1,500.00 {capped_fund} ₹2.00 × 1,000 sq ft = ₹2,000.00, capped at ₹1,500.00",
  ]
}

test "printing the page itself gives just the preview" {
  tab = open_sheet()
  tab.set_printing(true)
  expect tab.is_visible("Total of 6 bills")
  expect not tab.is_visible(expenses_field) and not tab.is_visible("Print bills")
}

test "a printed bill has its account, and the working under its interest" {
  tab = open_accounts()
  tab.click("Print bills")
  tab.set_printing(true)
  expect tab.texts(css("[aria-label='Bill for A-101'] .account li")) == [
    "Subtotal of charges ₹3,000.00",
    "Arrears brought forward ₹5,000.00",
    "Interest brought forward ₹100.00",
    "Paid (cheque 104233) −₹150.00",
    "New interest on arrears ₹87.50 It's charged on the ₹5,000.00 of arrears brought forward, and is rounded to the nearest paisa. ₹5,000.00 × 21% a year × 1 month ÷ 12 = ₹87.50",
  ]
  expect tab.texts(css(".bill :is(.figures, .advance)")) == [
    "Total payable ₹8,037.50",
    "Total payable ₹0.00",
    "₹500.00 is in advance, and goes towards the next bill.",
    "Total payable ₹3,500.00",
  ]
}

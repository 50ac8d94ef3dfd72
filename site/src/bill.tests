import test_tabs { css, role }
import ./fixtures {
  accounts_field, capped_fund, expenses_field, flats_field, maintenance, open_accounts, open_sheet,
  three_flats,
}

with test_tabs

test "a bill has its household, its charges, and its total in figures and words" {
  tab = open_sheet()
  tab.click("Open the bill for B-101")
  expect tab.texts(css(".masthead")) == ["Tulsi CHS Maintenance bill for March 2027"]
  expect tab.texts(css(".addressee"))
    == ["B-101 Desai Wing B, 1st floor, 700 sq ft, 1 parking space, rented, 4 taps"]
  expect tab.texts(css(".charge")) == ["Tax ₹1,40,000.00", "Lift ₹333.34", "Parking ₹300.00"]
  expect tab.texts(css(".total p")) == [
    "Total payable ₹1,40,633.34",
    "Rupees One Lakh Forty Thousand Six Hundred Thirty-Three and Thirty-Four Paise Only",
  ]
  expect tab.texts(css(".bill footer")) == ["Due by 15 March"]
}

test "clicking a charge explains it and shades its flats, and clicking again closes it" {
  tab = open_sheet()
  tab.click("Open the bill for B-101")
  tab.click(css(".charge", showing: "Tax"))
  expect tab.texts(css(".explanation :is(blockquote, p)")) == [
    "Tax ₹8,00,000 shared by area",
    "The rule covers all flats. B-101 is one of 6 that pay.",
    "₹8,00,000.00 × 700 sq ft ÷ 4,000 sq ft = ₹1,40,000.00",
    "It comes out even, so nothing is rounded.",
    "The 6 shares add up to exactly ₹8,00,000.00.",
  ]
  expect tab.count(css(".lit")) == 6
  tab.click(css(".charge", showing: "Tax"))
  expect tab.count(css(".explanation")) == 0
}

test "clicking a capped charge shows what it would have been, and the cap" {
  tab = open_sheet("{capped_fund}\n{maintenance}, at most ₹4,000 a flat", three_flats)
  tab.click("Open the bill for B-101")
  expect tab.texts(css(".charge")) == ["Repair fund ₹1,500.00", "Maintenance ₹4,000.00"]
  tab.click(css(".charge", showing: "Repair fund"))
  expect tab.texts(css(".explanation :is(blockquote, p)")) == [
    capped_fund,
    "The rule covers all flats. B-101 is one of 3 that pay.",
    "₹2.00 × 1,000 sq ft = ₹2,000.00, capped at ₹1,500.00",
    "It would have been ₹2,000.00, so this flat pays the cap of ₹1,500.00.",
    "The 3 shares add up to exactly ₹3,500.00.",
  ]

  tab.click("Previous bill")
  tab.click(css(".charge", showing: "Maintenance"))
  expect tab.texts(css(".explanation p"))[1..3] == [
    "With no cap, this flat would pay ₹2,000.00. But capping 1 other flat leaves ₹6,000.00 for the rest to share.",
    "(₹10,000.00 − ₹4,000.00 × 1 capped flat) × 400 sq ft ÷ 1,000 sq ft = ₹2,400.00",
  ]
}

test "an explanation leads to its rule, and follows as that's edited" {
  tab = open_sheet()
  tab.click(css(".home", showing: "B-201"))
  expect tab.texts(css(".working")) == ["₹1,000.00 ÷ 3 flats = ₹333.3333…"]
  tab.click("Edit line 2")
  tab.paste(expenses_field, " except B-301")
  expect tab.texts(css(".working")) == ["₹1,000.00 ÷ 2 flats = ₹500.00"]
  tab.paste(expenses_field, " and B-201")
  expect tab.texts(css(".charges li")) == ["Tax ₹2,00,000.00", "Parking ₹600.00"]
}

test "the picker and the arrows go through the bills, and round the end" {
  tab = open_sheet()
  tab.click("Bills")
  tab.click("Previous bill")
  expect tab.texts(css(".door-plate")) == ["B-301"]
  tab.type("Whose bill", "A-101 Kulkarni")
  tab.click("Next bill")
  expect tab.texts(css(".door-plate")) == ["B-001"]
  expect tab.texts(css(".home[aria-current=true]")) == ["B-001"]
}

test "a bill is a draft while anything is flagged" {
  tab = open_sheet("Lift ₹500 shared equally among wing C")
  tab.click("Bills")
  expect tab.is_visible("Nothing is charged to this flat.")
  expect tab.texts(css(".draft")) == ["Draft: 1 flagged line is not yet in the bills."]
}

test "the bill follows the cursor in the list of flats, even as they're all deleted" {
  tab = open_sheet()
  tab.click(css(".home", showing: "B-301"))
  tab.click(role(:tab, "Flats"))
  expect tab.texts(css(".current .words")) == ["B-301 Nair, 1,000 sq ft, rented"]
  tab.type(flats_field, "B-101, 100 sq ft, 1 parking\nB-102, 300 sq ft")
  expect tab.texts(css(".door-plate, .figures strong")) == ["B-102", "₹6,00,500.00"]
  tab.type(flats_field, "")
  expect tab.is_visible("There will be a bill here for each flat that you list.")
}

test "a bill goes on from its charges to its account, its new interest and its balance" {
  set_time_limit(120s)
  tab = open_accounts()
  tab.click("Open the bill for A-101")
  expect tab.texts(css(".charge, .total p, .advance")) == [
    "Maintenance ₹3,000.00",
    "Subtotal of charges ₹3,000.00",
    "Arrears brought forward ₹5,000.00",
    "Interest brought forward ₹100.00",
    "Paid (cheque 104233) −₹150.00",
    "New interest on arrears ₹87.50",
    "Total payable ₹8,037.50",
    "Rupees Eight Thousand Thirty-Seven and Fifty Paise Only",
  ]
  tab.click("Next bill")
  expect tab.texts(css(".account li, .total p, .advance")) == [
    "Subtotal of charges ₹2,000.00",
    "Paid −₹1,500.00",
    "Paid (UPI 12 Jan) −₹1,000.00",
    "Total payable ₹0.00",
    "Rupees Zero Only",
    "₹500.00 is in advance, and goes towards the next bill.",
  ]
  tab.click("Next bill")
  expect tab.texts(css(".account li, .figures, .advance")) == [
    "Subtotal of charges ₹5,000.00",
    "Advance brought forward −₹1,000.00",
    "Credited (bought the pump's belt) −₹500.00",
    "Total payable ₹3,500.00",
  ]
}

test "clicking the interest shows its working, which leads to its line" {
  set_time_limit(120s)
  tab = open_accounts()
  tab.click("Open the bill for A-101")
  tab.click(css(".charge", showing: "New interest"))
  expect tab.texts(css(".working")) == ["₹5,000.00 × 21% a year × 1 month ÷ 12 = ₹87.50"]
  tab.click("Edit line 1")
  expect tab.is_focused(accounts_field)
  tab.type(
    accounts_field,
    "A-101 owes ₹1,000\nA-101 has ₹400 in advance\nInterest 12% a year for 3 months",
  )
  expect tab.texts(css(".explanation :is(blockquote, p)")) == [
    "Interest 12% a year for 3 months",
    "It's charged on the ₹1,000.00 of arrears brought forward, less the ₹400.00 advance, and is rounded to the nearest paisa.",
    "₹600.00 × 12% a year × 3 months ÷ 12 = ₹18.00",
    "Old interest and this period's charges bear none.",
  ]
  tab.click(css(".charge", showing: "New interest"))
  expect tab.count(css(".explanation")) == 0
}

test "a flagged line in Accounts leaves a bill as a draft, for just its charges" {
  tab = open_accounts("A-101 paid ₹500 and ₹200")
  tab.click("Open the bill for A-101")
  expect tab.texts(css(".charge, .figures, .draft")) == [
    "Maintenance ₹3,000.00",
    "Total payable ₹3,000.00",
    "Draft: 1 flagged line is not yet in the bills.",
  ]
}

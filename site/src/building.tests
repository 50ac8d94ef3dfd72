import test_tabs { css, role }
import ./fixtures {
  accounts_field, capped_fund, expenses_field, flats_field, maintenance, open_accounts, open_sheet,
  three_flats,
}

with test_tabs

test "each flat is drawn in its wing and on its floor" {
  tab = open_sheet("", "B-201, 1 sq ft\nA-001, 1 sq ft\nB-001, 1 sq ft\nB-202, 1 sq ft")
  expect tab.texts(css(".tower")) == ["Wing B 2 B-201 B-202 1 G B-001", "Wing A G A-001"]
}

test "the rule under the cursor shades the flats that pay it" {
  tab = open_sheet()
  tab.press_in(expenses_field, "ctrl+end")
  expect tab.texts(css(".lit")) == ["A-101 ₹300.00", "B-201 ₹600.00", "B-101 ₹300.00"]
  expect tab.texts(css(".caption"))
    == ["Parking: ₹300.00 per parking space for all flats. 3 flats pay ₹1,200.00 in all."]
  expect tab.attribute("A-101 Kulkarni pays ₹300.00", "style")?.contains("50%") == true
  expect tab.attribute("B-201 Joshi pays ₹600.00", "style")?.contains("100%") == true
  expect tab.texts(css(".current .words")) == ["Parking ₹300 per parking space"]

  // The key is still down, as it is when someone runs through the list.
  tab.key_down("up")
  expect tab.texts(css(".lit")) == ["B-301 ₹333.33", "B-201 ₹333.33", "B-101 ₹333.34"]
  expect tab.texts(css(".caption"))
    == ["Lift: ₹1,000.00 shared equally among flats in wing B above the ground floor. 3 flats pay."]
  tab.key_up("up")

  tab.point_at(expenses_field, 60.0, 20.0)
  tab.pointer_down()
  tab.pointer_up()
  expect tab.count(css(".lit")) == 6 and tab.has_text(css(".caption"), "Tax:")
}

test "the strip gives a line's cap, and how many flats are capped" {
  set_time_limit(120s)
  tab = open_sheet("", three_flats)
  tab.type(expenses_field, capped_fund)
  expect tab.texts(css(".lit")) == ["A-101 ₹1,200.00", "A-102 ₹800.00", "B-101 ₹1,500.00"]
  expect tab.texts(css(".as-cap")) == ["at most ₹1,500 a flat"]
  expect tab.texts(css(".caption")) == [
    "Repair fund: ₹2.00 per sq ft for all flats. 3 flats pay ₹3,500.00 in all. 1 flat is capped at ₹1,500.00.",
  ]

  endings: List<(Text, Text)> = [
    (capped_fund.replace("1,500", "1,200"), "₹3,200.00 in all. 1 flat is capped at ₹1,200.00."),
    (
      capped_fund.replace("1,500", "1,199.99"),
      "₹3,199.98 in all. 2 flats are capped at ₹1,199.99.",
    ),
    (
      "Painting ₹10,000 shared by area among wing A, at most ₹8,000 a flat",
      "2 flats pay. No flat is capped at ₹8,000.00.",
    ),
    (
      "{maintenance}, at most ₹3,500 a flat",
      "3 flats pay. 2 flats are capped at ₹3,500.00, and the others share the rest.",
    ),
  ]
  for (line, ending) in endings {
    tab.type(expenses_field, line)
    expect tab.texts(css(".caption"))[0].ends_with(ending)
  }
}

test "a blank line shades nothing, and deleting it goes back to the rule above" {
  tab = open_sheet()
  tab.press_in(expenses_field, "ctrl+end")
  tab.press("enter")
  expect tab.count(css(".lit")) == 0
  tab.press("backspace")
  expect tab.count(css(".lit")) == 3
}

test "a sentence that has no amount yet hatches its flats, and says what it needs" {
  tab = open_sheet()
  tab.type(expenses_field, "lift repairs shared equally among wing B above the ground floor")
  expect tab.texts(css(".unpriced")) == ["B-301", "B-201", "B-101"]
  expect tab.has_text(css(".caption"), "lift repairs isn't billed. Give the amount")
}

test "the flat under the cursor is outlined and described" {
  tab = open_sheet()
  tab.click(role(:tab, "Flats"))
  tab.press_in(flats_field, "ctrl+end")
  expect tab.texts(css(".home[aria-current=true]")) == ["B-301"]
  expect tab.texts(css(".caption")) == ["Flat B-301: Wing B, 3rd floor, 1,000 sq ft, rented"]
  tab.type(flats_field, "")
  expect tab.is_visible("The building rises here as you list its flats.")
}

test "a line of the accounts lights its flat and opens its bill, and any other line lights none" {
  set_time_limit(120s)
  tab = open_accounts(
    "\nInterest 9.5% a year for 3 months\nA-101 paid 5\nB-101 paid ₹500, by UPI\nA-102 owes ₹90"
  )
  tab.click("Bills")
  tab.click(role(:tab, "Accounts"))
  tab.press_in(accounts_field, "ctrl+end")
  expect tab.texts(css(".lit, .door-plate")) == ["A-102", "A-102"]
  expect tab.texts(css(".caption")) == ["Flat A-102: Arrears brought forward, ₹90.00."]
  tab.press("up")
  expect tab.texts(css(".lit, .door-plate")) == ["B-101", "B-101"]
  expect tab.texts(css(".caption")) == ["Flat B-101: Paid (by UPI), ₹500.00."]
  for words in ["isn't counted. Give the amount", "9.5% a year for 3 months", "Write what a flat"] {
    tab.press("up")
    expect tab.count(css(".lit")) == 0 and tab.has_text(css(".caption"), words)
  }
}

test "four towers of 22 floors are all in sight" {
  set_time_limit(120s)
  var flats = ""
  for wing in ["A", "B", "C", "D"] {
    for number in 0..132 {
      flats.add("{wing}-{number / 6 + 1}0{number % 6 + 1}, 650.25 sq ft, 1 parking\n")
    }
  }

  tab = open_sheet(
    "Tax ₹1,12,340 shared by area\n".repeat(20) + "Lift ₹900 shared among floor 1",
    flats,
  )
  tab.press_in(expenses_field, "ctrl+end")
  expect tab.count(css(".lit")) == 24
  scene = tab.bounding_box(css(".scene"))
  expect tab.bounding_boxes(css(".lit")).all(window => window.overlaps(scene))
  tab.press("2")
  expect tab.is_visible("D-1206 pays ₹37.50")
}

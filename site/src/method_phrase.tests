import ./fixtures { charges, flag, read_expense }
import ./money { Rupees }

test "a total can be shared by area, or by anything that flats are listed with" {
  expect read_expense("Tax ₹1.25 lakh shared by area") == "Tax|125000.00 shared sq ft|all flats"
  expect read_expense("Tax Rs 2 crore shared among wing A in proportion to carpet area")
    == "Tax|20000000.00 shared sq ft|flats in wing A"
  expect read_expense("Water ₹900 divided by the number of taps, except wing A")
    == "Water|900.00 shared tap|all flats, except flats in wing A"
}

test "each word for how it's shared, or for among whom, means the same" {
  link = each("by", "according to", "in proportion to", "as per")
  for area in ["area", "their carpet area", "floor area", "size", "sft", "sq feet"] {
    expect read_expense("Tax ₹9 shared {link} {area}") == "Tax|9.00 shared sq ft|all flats"
  }

  for word in ["among", "amongst", "between", "across", "for", "from", "to", "charged to"] {
    expect read_expense("Tax ₹9 shared {word} wing B {link} area")
      == "Tax|9.00 shared sq ft|flats in wing B"
  }
}

test "a rate is for each flat, square foot or feature" {
  expect read_expense(each("Fund ₹0.75 per sq. ft.", "Fund ₹0.75/sqft"))
    == "Fund|0.75 rate sq ft|all flats"
  expect read_expense("Parking at ₹300 per parking slot")
    == "Parking|300.00 rate parking space|all flats"
  expect read_expense(
    "Fee ₹250 {each("per flat for rented flats", "each from rented flats", "per rented flat")}"
  ) == "Fee|250.00 rate flat|flats listed with “rented”"
}

test "an expense can go by parking spaces, by flats with parking, or by shops" {
  garage = charges("Garage repairs ₹20,000 shared by parking")
  expect garage.get("B-103") == 2000 and garage.get("A-101") == 1000
  expect charges("Gate ₹17,000 shared equally among flats with parking").values()
    == List.filled(17, Rupees(1000))

  signboard = charges("Signboard ₹3,000 shared equally among shops")
  expect signboard.keys() == ["A-001", "A-002"] and signboard.values() == [1500, 1500]
}

test "“by parking flats” says who pays, and not how they're measured" {
  expect read_expense("Gate ₹900 shared by parking flats")
    == "Gate|900.00 shared flat|flats listed with “parking”"
}

test "a list of payers that begins with shops isn't billed to the shops alone" {
  expect flag("Gate ₹900 shared by shops, the ground floor and wing B")
    .starts_with("[by shops,] Write “among”")
}

test "payers who are listed after “by” pay as they would after “among”, or it's flagged" {
  first = each("shops", "rented", "rented flat", "rented households", "parking members", "wing B")
  rest = each("", " and wing A", " plus wing A", ", wing A and B-101", ", except wing A")
  billed = charges("Gate ₹900 shared by {first}{rest}")
  if rest == "" or not billed.is_empty() {
    expect billed == charges("Gate ₹900 shared among {first}{rest}")
  }
}

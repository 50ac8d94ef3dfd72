// Lines that README.md gives as limits. Each is read with no flag, and may not be what was meant.
import ./fixtures { charges, flag, listed, statements_of, three_flats, with_accounts }
import ./money { Rupees }

test "a sentence that may be misread is billed to the flats, and for the total, that it's read as" {
  limits: List<(Text, Int, Rupees)> = [
    ("Fund ₹2 per sq ft among all flats (shops at most ₹500 a flat)", 2, 1000),
    ("Repairs, no more than ₹500 per flat", 27, 13_500),
    ("Repairs (max) ₹500 per flat", 27, 13_500),
    ("Lift (except ground floor) ₹900 shared equally except shops", 25, 900),
    ("3 tankers @ ₹1,800 shared equally", 27, 1800),
    ("Maintenance ₹5,000 paid by B-101", 1, 5000),
    ("Rebate (₹100) per flat", 27, 2700),
    ("Lift AMC ₹12,000 each for wings A and B", 27, 324_000),
    ("Lift ₹900 shared among flats only", 27, 900),
    ("Lift ₹900 shared among wing B flats and shops", 17, 900),
    ("Lift ₹900 shared among wing A shops or flats", 27, 900),
    ("Lift ₹900 shared among B wing 4 floors", 3, 900),
    ("Lift ₹900 shared among all 4 floor of wing B", 3, 900),
    ("Lift ₹900 shared among the ground floor and 3 floors", 12, 900),
    ("Lift ₹900 shared among floors 1 to 3 of wing A and B floors 1 to 4", 18, 900),
    ("Lift ₹900 shared among floors 1 to 3 of wing A, wing B floors 1 to 4", 18, 900),
  ]
  for (line, count, total) in limits {
    expect (line, charges(line).size, charges(line).values().sum()) == (line, count, total)
  }
}

test "“and” and “plus” join whole groups, and a floor that isn't there does nothing" {
  (line, count) = each(
    ("Lift ₹1,800 shared equally among wing B and first floor", 18),
    ("Lift ₹2,100 shared equally except floors 1 and 22", 21),
    ("Lift ₹1,000 shared equally among wing B except the ground floor plus rented flats", 10),
  )
  expect charges(line).values() == List.filled(count, Rupees(100))
}

test "two wings that each have words of their own are one list after “as per”, but not after “by”" {
  who = "shops in wing A and wing B ground floor flats"
  billed = charges("Lift ₹900 shared as per {who}")
  expect billed.keys() == ["A-001", "A-002"] and billed.values() == [450, 450]
  expect flag("Lift ₹900 shared by {who}").starts_with("[wing A and wing B] Write “plus”")
}

test "a limit on area says who pays, even where it's put like a cap" {
  expect charges("Fund ₹2 per sq ft, at most 800 sq ft", three_flats).keys() == ["A-101", "A-102"]
}

test "a word beside a household's name, or joined to “parking”, does nothing" {
  flats = "A-001 Gala (shop), 300 sq ft, 1 car-parking\nA-002 Rao, 300 sq ft, 1 parking, shop"
  expect charges("Water ₹100 per flat except shops", flats).keys() == ["A-001"]
  expect charges("Parking ₹100 per parking space", flats).keys() == ["A-002"]
}

test "a household's name that comes after a detail is a word of your own" {
  flats = listed("101, wing A, Kulkarni, 650 sq ft")
  expect flats.map(flat => (flat.name, flat.household, flat.features.keys()))
    == [("A-101", "", ["kulkarni"])]
}

test "a second door after “and” is part of the household's name" {
  flats = listed("A-101 and 102 Shah, 1,300 sq ft")
  expect flats.map(flat => (flat.name, flat.household)) == [("A-101", "and 102 Shah")]
}

test "figures in an account's note aren't counted" {
  line = each("A-101 paid ₹150, 000", "A-101 paid ₹150, A-102 paid ₹700")
  expect statements_of(with_accounts(line)).map(statement => statement.payable())
    == [2850, 2000, 5000]
}

test "an amount with a space after each of its commas can be cut short at the first" {
  postings = statements_of(with_accounts("A-101 paid ₹1, 12, 340"))[0].postings
  expect postings.map(posting => (posting.amount, posting.note)) == [(1, "12, 340")]
}

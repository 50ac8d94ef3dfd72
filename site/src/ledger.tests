import ./fixtures { charges, flag, small_building }

const month: List<Text> = [
  "# January",
  "Lift repairs ₹1,000 shared equally among wing B above the ground floor",
  "",
  "Tax ₹8,000 shared by area",
  "Terrace ₹500 shared equally among wing A above the 1st floor",
  "Parking ₹300 per parking space",
  "#2 pump",
]

test "a bill has just the charges that its flat pays, each with its rule's line" {
  ledger = Ledger(small_building, month)
  expect ledger.bill(3).charges == [
    Charge { line: 1, title: "Lift repairs", amount: 333.34 },
    Charge { line: 3, title: "Tax", amount: 1400 },
    Charge { line: 5, title: "Parking", amount: 300 },
  ]
  expect ledger.bill(2).charges == [Charge { line: 3, title: "Tax", amount: 1000 }]
  expect ledger.bills().map(bill => bill.total) == [600, 1300, 1000, 2033.34, 2933.33, 2333.33]
  expect ledger.billed_total() == 10_200
}

test "two lines that say the same are both billed, and each charge leads to its own" {
  ledger = Ledger(small_building, ["Gate ₹60 shared equally", "", "Gate ₹60 shared equally"])
  expect ledger.bill(0).charges.map(charge => (charge.line, charge.amount)) == [(0, 10), (2, 10)]
  expect ledger.expense_on(2)?.line.number == 2 and ledger.expense_on(1) is none
}

test "an expense that matches no flat is flagged with its amount, and so is one that can't be read" {
  [terrace, pump] = Ledger(small_building, month).flagged() else panic("two are flagged")
  expect (terrace.title(), terrace.gist.total) == ("Terrace", 500)
  expect terrace.line.outcome is :flagged(problem)
    and problem.message.starts_with("No flat matches")
  expect (pump.line.number, pump.gist.total) == (6, none)
}

test "a flagged line that has no name goes by its number" {
  ledger = Ledger(small_building, ["# March", "₹500 shared equally"])
  expect ledger.flagged().map(expense => expense.title()) == ["Line 2"]
}

const vocabulary = """
  ₹ 500 0.75 3 1st lakh shared equally by area among per each flat flats wing A B C above below the
  ground floor floors to from and or , - except with without parking taps shops A-101 sq ft पाणी plus
  ( ) / % cent of on x × @ 3x between excluding rupees /- max upto members
  """

const cap_pieces = "at most|at most ₹2|a flat|per flat"

test "no jumble of the language's own words makes it panic, or point outside the line" (
  picks: List<u8>,
) {
  words = vocabulary.words().list() + cap_pieces.split('|').list()
  start = each(
    "",
    "Lift ",
    "Lift ₹10 ",
    "Lift ₹10 shared among ",
    "Lift shared among wing B ",
    "Lift ₹10 each at most ",
  )
  line = start + picks.map(pick => Text(words[Int(pick) % words.size])).join(" ")
  for expense in Ledger(small_building, [line]).expenses {
    if expense.line.outcome is :flagged(problem) {
      expect line[problem.span.start..problem.span.end] != ""
    }

    for mark in expense.line.marks { expect line[mark.span.start..mark.span.end] != "" }
  }
}

test "a sentence that can be read is billed, right up to each limit" {
  expect flag("Tower ₹100 crore shared equally") == "billed"
  expect flag("Waived fee ₹0 shared by area") == "billed"
  expect flag("Deposit ₹50 crore per shop") == "billed"
  expect flag("Deposit ₹50,00,00,000.01 per shop")
    .ends_with("] At this rate it comes to more than ₹100 crore.")
  expect flag("Garage ₹900 shared by parking among shops")
    == "[shops] None of these flats has any parking spaces, so nobody is billed."
}

test "each flat that's excepted by name has to be one that would have paid" {
  // A-102 may be a slip for B-102, which mustn't then be billed.
  joiner = each(" and ", ", ", " & ", " or ", " plus ", " and flat ")
  for names in ["B-101{joiner}A-102", "A-102{joiner}B-101"] {
    expect flag("Lift ₹1,300 shared equally among wing B except {names}")
      .starts_with("[except {names}] Part of this excepts no flat.")
  }

  lift = charges("Lift ₹1,300 shared equally among wing B except B-101 and B-102")
  expect lift.size == 13 and not lift.has("B-101") and not lift.has("B-102")
}

test "sharing among things that a flat can have several of is flagged, with both wordings" {
  expect flag("Garage repairs ₹20,000 shared equally among parking spaces")
    == "[parking spaces] To count every parking space, write “shared by parking”. To count each flat once, write “among flats with parking”."
  expect flag("Water ₹18,640 shared among all taps")
    == "[taps] To count every tap, write “shared by taps”. To count each flat once, write “among flats with taps”."
}

test "when things are the payers, each one pays the same or the line is flagged" {
  things = each("parking", "parking spaces", "car parking slots", "taps", "balconies")
  (first, second) = (each(1..=3), each(0..=2))
  flats = "A-101, 500 sq ft, {first} {things}\nA-102, 500 sq ft, {second} {things}"
  total = "₹{100 * (first + second)}"
  lines: List<Text> = [
    "Repairs {total} shared equally among {things}",
    "Repairs {total} shared among all the {things} in wing A",
    "Repairs {total} shared equally by {things}",
    "Repairs {total} split between first floor {things} equally",
    "Repairs {total} shared among A-101 plus {things}",
    "Repairs ₹100 each for {things}",
  ]
  for line in lines {
    expect charges(line, flats).values()
      == List.filled(if max(first, second) > 1 { 0 } else { first + second }, Rupees(100))
  }
}

test "when flats are the payers, it doesn't matter how many things they have" {
  flats = "A-101, 500 sq ft, 1 parking\nA-102, 500 sq ft, {each(1..=3)} parking\nA-103, 500 sq ft"
  for who in ["flats with parking", "flats that have parking spaces", "parking flats"] {
    expect charges("Gate ₹200 shared equally among {who}", flats).values() == [100, 100]
  }

  for who in ["parking spaces", "A-101 plus parking"] {
    expect charges("Gate ₹200 shared equally except {who}", flats).keys() == ["A-103"]
  }
}

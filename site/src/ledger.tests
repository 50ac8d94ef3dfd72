import ./fixtures { flag, small_building }

const month: List<Text> = [
  "# January",
  "Lift repairs ₹1,000 shared equally among wing B above the ground floor",
  "",
  "Tax ₹8,000 shared by area",
  "Terrace ₹500 shared equally among wing A above the 1st floor",
  "Parking ₹300 per parking space",
  "#2 pump",
]

test "a bill has just the charges that its flat pays, each with its rule's line" {
  ledger = Ledger(small_building, month)
  expect ledger.bill(3).charges == [
    Charge { line: 1, title: "Lift repairs", amount: 333.34 },
    Charge { line: 3, title: "Tax", amount: 1400 },
    Charge { line: 5, title: "Parking", amount: 300 },
  ]
  expect ledger.bill(2).charges == [Charge { line: 3, title: "Tax", amount: 1000 }]
  expect ledger.bills().map(bill => bill.total) == [600, 1300, 1000, 2033.34, 2933.33, 2333.33]
  expect ledger.billed_total() == 10_200
}

test "two lines that say the same are both billed, and each charge leads to its own" {
  ledger = Ledger(small_building, ["Gate ₹60 shared equally", "", "Gate ₹60 shared equally"])
  expect ledger.bill(0).charges.map(charge => (charge.line, charge.amount)) == [(0, 10), (2, 10)]
  expect ledger.expense_on(2)?.line.number == 2 and ledger.expense_on(1) is none
}

test "an expense that matches no flat is flagged with its amount, and so is one that can't be read" {
  [terrace, pump] = Ledger(small_building, month).flagged() else panic("two are flagged")
  expect (terrace.title(), terrace.gist.total) == ("Terrace", 500)
  expect terrace.line.outcome is :flagged(problem)
    and problem.message.starts_with("No flat matches")
  expect (pump.line.number, pump.gist.total) == (6, none)
}

test "a flagged line that has no name goes by its number" {
  ledger = Ledger(small_building, ["# March", "₹500 shared equally"])
  expect ledger.flagged().map(expense => expense.title()) == ["Line 2"]
}

const vocabulary = """
  ₹ 500 0.75 3 1st lakh shared equally by area among per each flat flats wing A B C above below the
  ground floor floors to from and or , - except with without parking taps shops A-101 sq ft पाणी plus
  ( ) / % cent of on x × @ 3x between excluding rupees /- max upto members
  """

const cap_pieces = "at most|at most ₹2|a flat|per flat"

test "no jumble of the language's own words makes it panic, or point outside the line" (
  picks: List<u8>,
) {
  words = vocabulary.words().list() + cap_pieces.split('|').list()
  start = each(
    "",
    "Lift ",
    "Lift ₹10 ",
    "Lift ₹10 shared among ",
    "Lift shared among wing B ",
    "Lift ₹10 each at most ",
  )
  line = start + picks.map(pick => Text(words[Int(pick) % words.size])).join(" ")
  for expense in Ledger(small_building, [line]).expenses {
    if expense.line.outcome is :flagged(problem) {
      expect line[problem.span.start..problem.span.end] != ""
    }

    for mark in expense.line.marks { expect line[mark.span.start..mark.span.end] != "" }
  }
}

test "a sentence that can be read is billed, right up to each limit" {
  expect flag("Tower ₹100 crore shared equally") == "billed"
  expect flag("Waived fee ₹0 shared by area") == "billed"
  expect flag("Deposit ₹50 crore per shop") == "billed"
  expect flag("Deposit ₹50,00,00,000.01 per shop")
    .ends_with("] At this rate it comes to more than ₹100 crore.")
  expect flag("Garage ₹900 shared by parking among shops")
    == "[shops] None of these flats has any parking spaces, so nobody is billed."
}

import ./fixtures { six_flats }

const month: List<Text> = [
  "# January",
  "Lift repairs ₹1,000 shared equally among wing B above the ground floor",
  "",
  "Tax ₹8,000 shared by area",
  "Terrace ₹500 shared equally among wing A above the 1st floor",
  "Parking ₹300 per parking space",
  "#2 pump",
]

test "a bill has just the charges that its flat pays, each with its rule's line" {
  ledger = Ledger(six_flats(), month)
  expect ledger.bill(3).charges == [
    Charge { line: 1, title: "Lift repairs", amount: 333.34 },
    Charge { line: 3, title: "Tax", amount: 1400 },
    Charge { line: 5, title: "Parking", amount: 300 },
  ]
  expect ledger.bill(2).charges == [Charge { line: 3, title: "Tax", amount: 1000 }]
  expect ledger.bills().map(bill => bill.total) == [600, 1300, 1000, 2033.34, 2933.33, 2333.33]
  expect ledger.billed_total() == 10_200
}

test "an expense that matches no flat is flagged with its amount, and so is one that can't be read" {
  [terrace, pump] = Ledger(six_flats(), month).flagged() else panic("two are flagged")
  expect (terrace.title(), terrace.gist.total) == ("Terrace", 500)
  expect terrace.outcome is :flagged(problem) and problem.message.starts_with("No flat matches")
  expect (pump.line, pump.gist.total) == (6, none)
}

const vocabulary = """
  ₹ 500 0.75 3 1st lakh shared equally by area among per each flat flats wing A B C above below the
  ground floor floors to from and or , - except with without parking taps shops A-101 sq ft पाणी plus
  ( ) /
  """

test "no jumble of the language's own words makes it panic, or point outside the line" (
  picks: List<u8>,
) {
  words = vocabulary.words().list()
  start = each("", "Lift ", "Lift ₹10 ", "Lift ₹10 shared among ", "Lift shared among wing B ")
  line = start + picks.map(pick => Text(words[Int(pick) % words.size])).join(" ")
  for expense in Ledger(six_flats(), [line]).expenses {
    if expense.outcome is :flagged(problem) {
      expect line[problem.span.start..problem.span.end] != ""
    }

    for mark in expense.gist.marks { expect line[mark.span.start..mark.span.end] != "" }
  }
}

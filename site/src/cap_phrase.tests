import ./example { example_sheet }
import ./fixtures { charges, flag, statements_of, three_flats }
import ./money { Rupees }
import ./sheet { Sheet }

const fund = "Repair fund ₹2 per sq ft"

// The charges on A-101, A-102 and B-101, leaving out a flat that has none.
fn billed(line: Str) -> List<Rupees> { charges(line, three_flats).values() }

test "a flat that would be over the cap pays exactly the cap" {
  expect billed("{fund}, at most ₹1,500 a flat") == [1200, 800, 1500]
  expect billed("{fund}, at most ₹1,200 a flat") == [1200, 800, 1200]
  expect billed("{fund}, at most ₹1,199.99 a flat") == [1199.99, 800, 1199.99]
  expect billed("{fund}, at most ₹0 a flat") == [0, 0, 0]
  expect billed("{fund}, at most ₹100 crore a flat") == [1200, 800, 2000]
}

test "a cap can be put in many ways" {
  amount = each("₹1,500", "Rs. 1500", "INR 1,500.00", "1,500/-", "1500 rupees", "₹0.01 crore")
  expected: List<Rupees> = [1200, 800, if amount.ends_with("crore") { 2000 } else { 1500 }]
  expect billed("{fund}, at most {amount} a flat") == expected
  expect billed("{fund} At Most {amount} per flat.") == expected
  expect billed("{fund} (at most {amount} a flat)") == expected
}

test "a cap comes after who pays and any exception, and “at most” can still say who pays" {
  sinking = "Sinking fund ₹0.75 per sq ft for flats of at most 600 sq ft"
  expect charges("{sinking}{each(",", "")} at most ₹400 a flat", three_flats)
      .map((flat, paid) => "{flat} {paid}")
    == ["A-101 400.00", "A-102 300.00"]
  expect billed(sinking) == [450, 300]
  expect charges("{fund} except A-102, at most 1,500/- a flat", three_flats)
      .map((flat, paid) => "{flat} {paid}")
    == ["A-101 1200.00", "B-101 1500.00"]
}

test "a cap is for the whole flat, and for its own line alone" {
  parking = "Parking ₹400 per parking space"
  capped = "{parking} at most Rs 600 per flat"
  paid = charges(capped)
  expect paid.keys().filter(flat => paid.get(flat) == 600) == ["B-103", "B-203", "B-403"]
  expect paid.values().sum() == 7400

  statements = statements_of(Sheet {
    ..example_sheet,
    expenses: example_sheet.expenses.replace(parking, capped),
  })

  expect statements.sum(statement => statement.charges) == 255_600
  expect statements[3].payable() == 7560.04  // That's A-101.
}

test "a shared total can have a cap, wherever its amount is" {
  expect billed("Painting ₹10,000 shared by area among wing A, at most ₹8,000 a flat")
    == [6000, 4000]
  line = each(
    "Painting ₹10,000 shared by area",
    "₹10,000 for painting, shared among all flats by area",
    "Painting shared by area among all flats: ₹10,000",
    "Painting shared by area (₹10,000",
  )
  expect billed("{line}, at most ₹4,000 a flat") == [3600, 2400, 4000]
}

test "a total that's more than its flats can pay is flagged" {
  expect flag("Painting ₹10,000 shared by area among wing A, at most ₹4,999.99 a flat", three_flats)
    == "[at most ₹4,999.99 a flat] At this cap, 2 flats can pay only ₹9,999.98 of the ₹10,000.00. Raise the cap, or lower the amount."
  expect billed("Painting ₹10,000 shared by area among wing A, at most ₹5,000 a flat")
    == [5000, 5000]
  expect flag("Late fee ₹100 charged to A-101, at most ₹50 a flat").contains("1 flat can pay only")
}

test "a cap that's badly written is flagged, and none of its line is billed" {
  unmarked = "[1,500] Give the cap with ₹ or Rs before it, as in “at most Rs 1,500 a flat”."
  example = "Write it as in “₹2 per sq ft, at most ₹1,500 a flat”."
  comes_last = "The cap comes last, so put who pays and any exception before it. {example}"
  (ending, said) = each(
    ("1,500 a flat", unmarked),
    ("1,500", unmarked),
    ("₹1,500", "[1,500] Put “a flat” or “per flat” after the cap. {example}"),
    ("₹3 per sq ft", "[per] Put “a flat” or “per flat” after the cap. {example}"),
    ("-₹1,500 a flat", "[-] A cap can't be less than zero."),
    ("₹−1,500 a flat", "[−] A cap can't be less than zero."),
    ("-1,500/- a flat", "[-] A cap can't be less than zero."),
    ("₹101 crore a flat", "[₹101 crore] A cap can't be more than ₹100 crore."),
    ("₹15,00 a flat", "[15,00] Check the commas in 15,00."),
    ("₹", "[₹] A number is needed here."),
    ("₹1,500 a flat, except A-102", "[,] {comes_last}"),
    ("₹1,500 a flat for wing A", "[for] {comes_last}"),
    ("₹1,500 a flat, at most ₹1,000 a flat", "[at] A line can have just one cap."),
  )
  expect flag("{fund}, at most {ending}", three_flats) == said
  expect billed("{fund}, at most {ending}") == []
}

test "a cap is never taken for the amount, or passed over as part of the name" {
  line = each(
    "Repair fund 2 per sq ft, at most ₹1,500 per flat",
    "Repairs, at most ₹500 per flat",
    "Repairs at most ₹900 shared equally",
    "Repair fund, at most 1,500/- per flat",
    "Repair fund (at most 1,500/- a flat) ₹2 per sq ft",
    "Repair fund, at most ₹1,500 a flat, ₹2 per sq ft",
  )
  expect flag(line).starts_with("[at most] A cap comes last")
  expect flag("Repair fund shared by area, at most ₹1,500 a flat").contains("Give the amount")
  expect flag("Repair fund shared by area, at most ₹1,500 a flat: ₹9,000") != "billed"
}

fn shows_a_cap(line: Str) -> Bool { flag(line, three_flats).contains("at most ₹1,500 a flat”") }

test "a cap in other words, or with another ending, isn't billed as the amount or ignored" {
  expect shows_a_cap(
    each(
      "Repair fund 2 per sq ft, max ₹1,500 per flat",
      "Repair fund 2 per sq ft, max. ₹1,500 per flat",
      "Repair fund 50 paise per sq ft, at most ₹400 for each flat",
      "Repair fund 2 per sq ft, at most ₹1,500/flat",
      "Repairs, at most ₹500 each",
      "Painting 10,000 by area, up to ₹1,500 per flat",
      "Repair fund 2 per sq ft, capped at Rs 1,500 per flat",
      "Repair fund (at most 1,500/-) ₹2 per sq ft",
      "Repair fund ₹2 per sq ft, max ₹1,500 a flat",
    )
  )
}

const cap_wordings: List<Text> = [
  "at most", "max", "Max.", "MAXIMUM", "up to", "upto", "up-to", "capped at", "not more than",
  "max:", "max -", "maximum of", "up to a maximum of",
]

test "however a cap is worded and wherever it is, it's kept as a cap or the line is flagged" {
  set_time_limit(120s)
  words = cap_wordings[each(0..cap_wordings.size)]
  for rupees in ["₹900", "Rs.900", "INR 900", "900/-", "900 rupees", "Rupees 900/-", "₹1 lakh"] {
    for ending in ["", " a flat", " per flat", " each", " for each flat", "/flat", " per sq ft"] {
      cap = "{words} {rupees}{ending}"
      misplaced: List<Text> = [
        "Fund, {cap}",
        "Fund-{cap}",
        "Fund two per sq ft, {cap}",
        "Fund {cap} shared equally",
        "Fund ({cap}) ₹2 per sq ft",
        "{cap} for the fund, shared by area",
        "₹2,000 for the fund ({cap}) shared by area",
        "Fund ₹2 per sq ft, {cap}, for wing A",
        "Fund ({cap}) ₹2 per sq ft, at most ₹950 a flat",
      ]
      expect misplaced.filter(line => not shows_a_cap(line)) == []

      no_amount = "Fund shared by area among wing A, {cap}"
      is_well_written =
        words == "at most" and ending is " a flat" | " per flat" and rupees != "Rupees 900/-"
      line = "{fund}, {cap}"
      if is_well_written {
        expect billed(line) == if rupees == "₹1 lakh" { [1200, 800, 2000] } else { [900, 800, 900] }
        expect flag(no_amount).contains("Give the amount")
      } else {
        expect [line, no_amount].filter(written => not shows_a_cap(written)) == []
      }
    }
  }
}

test "an “at most” with no rupees after it is part of the name, or says who pays" {
  expect billed("Stickers (at most 2 per flat) ₹100 per flat") == [100, 100, 100]
  expect charges("Fund (at most 1,500 a flat) ₹2 per sq ft").get("B-103") == 2100
  expect billed("₹900 for tankers (at most 3) shared equally") == [300, 300, 300]
  expect billed("{fund} for flats at most the 1st floor, at most 400 sq ft") == [800]
  expect flag("{fund} for flats of at most 600").contains("Give a floor or an area here")
}

test "“up to” and “max” aren't a cap if rupees don't come straight after them" {
  expect billed("Dues up to March ₹500 per flat") == [500, 500, 500]
  expect billed("Max Life premium ₹500 per flat") == [500, 500, 500]
  expect billed("Fund ₹2 per sq ft for flats of up to 600 sq ft") == [1200, 800]
}

test "a name can have a cap's words, so long as they don't lead to rupees" {
  words = cap_wordings[each(0..cap_wordings.size)]
  for name in ["Dues {words} March", "Dues {words} 2027", "Guests ({words} 3)", "Dues ({words})"] {
    expect billed("{name} ₹500 per flat") == [500, 500, 500]
  }

  expect billed("{each("Imax", "Maxwell", "Gift for Max,")} ₹500 per flat") == [500, 500, 500]
}

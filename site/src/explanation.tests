import ./fixtures { small_building }
import ./flat { Extent }
import ./money { max_amount }

fn explained(sentence: Str, position: Size, flats: List<Flat> = small_building) -> Explanation {
  explain(Ledger(flats, [sentence]), 0, position) else panic("it should be billed")
}

test "an equal share says who takes the leftover paisa" {
  lift = "Lift ₹1,000 shared equally among wing B above the ground floor"
  expect explained(lift, 3) == Explanation {
    who: "The rule covers flats in wing B above the ground floor. B-101 is one of 3 that pay.",
    working: "₹1,000.00 ÷ 3 flats = ₹333.3333…",
    rounding: "Rounding every share down leaves 1 paisa. It goes to the flat listed first. "
      + "This flat takes one, and pays ₹333.34.",
    check: "The 3 shares add up to exactly ₹1,000.00.",
  }

  expect explained(lift, 4).rounding.ends_with("This flat takes none, and pays ₹333.33.")
}

test "a share by area is out of the area of just the flats that pay" {
  explanation = explained("Paint ₹100 shared by area among wing B above the ground floor", 5)
  expect explanation.working == "₹100.00 × 1,000 sq ft ÷ 2,700 sq ft = ₹37.0370…"
  expect explanation.rounding.contains(
    "leaves 2 paise. They go one each to the flats that lost most"
  )
  expect explanation.rounding.ends_with("This flat takes one, and pays ₹37.04.")
}

test "a rate is multiplied out" {
  explanation = explained("Parking ₹300 per parking space", 4)
  expect explanation.working == "₹300.00 × 2 parking spaces = ₹600.00"
  expect explanation.rounding == "It comes out even, so nothing is rounded."
  expect explanation.check == "The 3 shares add up to exactly ₹1,200.00."
}

test "a rate on an odd area is rounded" {
  flat = Flat { name: "101", wing: "", floor: 1, area: 645.81 }
  expect explained("Fund ₹0.75 per sq ft", 0, flats: [flat]) == Explanation {
    who: "101 is the only flat that pays.",
    working: "₹0.75 × 645.81 sq ft = ₹484.3575",
    rounding: "To the nearest paisa, that's ₹484.36.",
    check: "That's the whole ₹484.36.",
  }
}

test "the largest amount is explained exactly, on the largest flat and the smallest" {
  areas: List<Extent> = [100_000, 0.01]
  flats = areas.map(area => Flat { name: "{area}", wing: "", floor: 0, area })
  tower = "Tower ₹100 crore shared by area"
  expect explained(tower, 0, flats).working
    == "₹1,00,00,00,000.00 × 1,00,000 sq ft ÷ 1,00,000.01 sq ft = ₹99,99,99,900.0000…"
  expect explained(tower, 1, flats).working.ends_with("= ₹99.9999…")
  expect explained(tower, 1, flats).rounding.ends_with("This flat takes one, and pays ₹100.00.")
}

test "a capped charge says what it would have been, and the others read as with no cap" {
  fund = "Fund ₹2 per sq ft, at most ₹1,400 a flat"
  expect explained(fund, 4) == Explanation {
    who: "The rule covers all flats. B-201 is one of 6 that pay.",
    working: "₹2.00 × 1,000 sq ft = ₹2,000.00, capped at ₹1,400.00",
    rounding: "It would have been ₹2,000.00, so this flat pays the cap of ₹1,400.00.",
    check: "The 6 shares add up to exactly ₹6,800.00.",
  }

  expect explained(fund, 3).working == "₹2.00 × 700 sq ft = ₹1,400.00"
  expect explained(fund, 3).rounding == "It comes out even, so nothing is rounded."
}

test "it's the rounded charge that's held against the cap" {
  flat = Flat { name: "101", wing: "", floor: 1, area: 645.83 }
  expect explained("Fund ₹0.75 per sq ft, at most ₹484.36 a flat", 0, flats: [flat]).working
    == "₹0.75 × 645.83 sq ft = ₹484.3725, rounded to ₹484.37, capped at ₹484.36"
  expect explained("Fund ₹0.75 per sq ft, at most ₹484.37 a flat", 0, flats: [flat]).rounding
    == "To the nearest paisa, that's ₹484.37."
}

test "a flat that pays more for the others' caps is told so, even if it's then capped too" {
  tax = "Tax ₹4,000 shared by area, at most ₹750 a flat"
  expect explained(tax, 5).working
    == "₹4,000.00 × 1,000 sq ft ÷ 4,000 sq ft = ₹1,000.00, capped at ₹750.00"
  expect explained(tax, 5).others_capped == ""
  expect explained(tax, 3) == Explanation {
    who: "The rule covers all flats. B-101 is one of 6 that pay.",
    others_capped: "With no cap, this flat would pay ₹700.00. But capping 2 other flats leaves ₹2,500.00 for the rest to share.",
    working: "(₹4,000.00 − ₹750.00 × 2 capped flats) × 700 sq ft ÷ 2,000 sq ft = ₹875.00, capped at ₹750.00",
    rounding: "It would have been ₹875.00, so this flat pays the cap of ₹750.00.",
    check: "The 6 shares add up to exactly ₹4,000.00.",
  }

  expect explained(tax, 0).working
    == "(₹4,000.00 − ₹750.00 × 3 capped flats) × 300 sq ft ÷ 1,300 sq ft = ₹403.8461…"
  expect explained(tax, 0).rounding.contains("leaves 2 paise.")
  expect explained(tax, 0).rounding.ends_with("This flat takes none, and pays ₹403.84.")
}

test "a line that isn't billed has no explanation" {
  ledger = Ledger(small_building, ["# March", "Gate ₹90 shared among floor 9"])
  expect explain(ledger, each(0, 1, 2), 0) is none
}

// The numbers in a sentence, in ten-thousandths.
fn numbers_in(sentence: Str) -> List<i128> {
  var numbers = List<i128>()
  for word in sentence.replace("₹", "").replace(",", "").replace("…", "").words() {
    if Precise.read(word.trim_suffix(".")) is some(number) { numbers.push(number.units) }
  }

  numbers
}

type Precise = Decimal(4)
type Homes = List<(Extent, Bool)> where 1 <= it.size <= 8

test "a household with a calculator gets what its explanation says" (amount: Amount, homes: Homes) {
  flats =
    homes.map(((area, is_upstairs)) => Flat { name: "X", wing: "", floor: Int(is_upstairs), area })
  ledger = Ledger(flats, [
    "Guard ₹{amount} shared equally",
    "Lift ₹{amount} shared equally above the ground floor",
    "Tax ₹{amount} shared by area",
    "Paint ₹{amount} shared by area above the ground floor",
    "Fund ₹{amount % 100} per sq ft",
    "Fee ₹{amount} per flat above the ground floor",
  ])
  bills = ledger.bills()
  for expense in ledger.expenses {
    charges = bills.filter_map(
      bill => bill.charges.first_where(charge => charge.line == expense.line.number)
    )
    var said_left_over = List<i128>(), takers = 0
    for position, bill in bills {
      charge = bill.charges.first_where(charge => charge.line == expense.line.number) else continue
      said = explain(ledger, charge.line, position) else panic("a charge has an explanation")
      (rounded_down, is_even) = check_working(said.working)
      expect said.rounding.starts_with("It comes out even") == is_even
      pays = if is_even { rounded_down * 100 } else { numbers_in(said.rounding).last() }
      expect pays == charge.amount.units * 100

      if said.rounding.starts_with("Rounding every share down") {
        takes_one = said.rounding.contains("takes one")
        expect charge.amount.units == rounded_down + Int(takes_one)
        expect said.rounding.contains("listed first") == expense.line.text.contains("equally")
        takers += Int(takes_one)
        said_left_over.push(numbers_in(said.rounding)[0])
      }

      counted: List<i128> = if charges.size == 1 { [] } else { [i128(charges.size) * 10_000] }
      expect numbers_in(said.who) == counted
      expect numbers_in(said.check)
        == counted + [i128(charges.sum(paid => paid.amount.units)) * 100]
    }

    expect said_left_over.all(paise => paise == takers * 10_000)
  }
}

test "a household with a calculator gets what a capped line's explanation says" (
  amount: Amount,
  homes: Homes,
  slack: u8,
) {
  flats = homes.map(((area, _)) => Flat { name: "X", wing: "", floor: 0, area })

  // It's from the average share to about twice that, so that it's often reached.
  cap = min(Rupees.units(amount.units * (256 + Int(slack)) / 256 / homes.size + 1), max_amount)
  ledger = Ledger(flats, [
    "Tax ₹{amount} shared by area, at most ₹{cap} a flat",
    "Fund ₹{amount % 100} per sq ft, at most ₹{cap} a flat",
  ])
  for position, bill in ledger.bills() {
    for charge in bill.charges {
      said = explain(ledger, charge.line, position) else panic("a charge has an explanation")
      (uncapped, capped_at) = said.working.cut_text(", capped at ")
      (sum, rounded) = uncapped.cut_text(", rounded to ")
      (rounded_down, is_even) = check_working(without_bracket(sum))
      pays = i128(charge.amount.units) * 100
      if capped_at is some(most) {
        would_be = numbers_in(said.rounding)[0]
        expect charge.amount == cap and numbers_in(most) == [pays] and would_be > pays
        expect would_be == rounded_down * 100
          or (not is_even and would_be == rounded_down * 100 + 100)
        expect rounded.map(text => numbers_in(text)[0]) == if is_even { none } else { would_be }
      } else {
        expect charge.amount <= cap
        expect pays == if is_even { rounded_down * 100 } else { numbers_in(said.rounding).last() }
      }
    }
  }
}

// Works out the "(total − cap × capped flats)" that a working may begin with.
fn without_bracket(working: Str) -> Text {
  (bracket, some(rest)) = working.cut(')') else return working
  [total, cap, count] = numbers_in(bracket[1..]) else panic("a bracket has three numbers")
  "{Precise.units(Int(total - cap * count / 10_000))}{rest}"
}

// Does the sum as it's written. Returns the answer's whole paise, and whether that's all of it.
fn check_working(working: Str) -> (i128, Bool) {
  (sum, some(answer)) = working.cut_text(" = ") else panic("a working has an answer")
  (product, divisor) = sum.cut_text(" ÷ ")
  factors = numbers_in(product)
  top = factors[0] * if product.contains(" × ") { factors[1] } else { 10_000 }
  bottom = numbers_in(divisor else "1")[0]
  expect numbers_in(answer) == [top / bottom]
  expect answer.ends_with("…") == (top % bottom != 0)
  (top / bottom / 100, top % (bottom * 100) == 0)
}

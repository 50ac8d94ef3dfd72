import ./fixtures { six_flats }
import ./ledger { Ledger }

fn explained(sentence: Str, position: Size, flats: List<Flat> = six_flats()) -> Explanation {
  :billed(split) = Ledger(flats, [sentence]).expenses[0].outcome else panic("it should be billed")
  explain(split, flats, position)
}

test "an equal share says who takes the leftover paisa" {
  lift = "Lift ₹1,000 shared equally among wing B above the ground floor"
  expect explained(lift, 3) == Explanation {
    who: "The rule covers flats in wing B above the ground floor. B-101 is one of 3 that pay.",
    working: "₹1,000.00 ÷ 3 flats = ₹333.3333…",
    rounding: "Rounding every share down leaves 1 paisa. It goes to the flat listed first. "
      + "This flat takes one, and pays ₹333.34.",
    check: "The 3 shares add up to exactly ₹1,000.00.",
  }

  expect explained(lift, 4).rounding.ends_with("This flat takes none, and pays ₹333.33.")
}

test "a share by area is out of the area of just the flats that pay" {
  explanation = explained("Paint ₹100 shared by area among wing B above the ground floor", 5)
  expect explanation.working == "₹100.00 × 1,000 sq ft ÷ 2,700 sq ft = ₹37.0370…"
  expect explanation.rounding.contains(
    "leaves 2 paise. They go one each to the flats that lost most"
  )
  expect explanation.rounding.ends_with("This flat takes one, and pays ₹37.04.")
}

test "a rate is multiplied out" {
  explanation = explained("Parking ₹300 per parking space", 4)
  expect explanation.working == "₹300.00 × 2 parking spaces = ₹600.00"
  expect explanation.rounding == "It comes out even, so nothing is rounded."
  expect explanation.check == "The 3 shares add up to exactly ₹1,200.00."
}

test "a rate on an odd area is rounded" {
  flat = Flat { name: "101", wing: "", floor: 1, area: 645.81 }
  expect explained("Fund ₹0.75 per sq ft", 0, flats: [flat]) == Explanation {
    who: "101 is the only flat that pays.",
    working: "₹0.75 × 645.81 sq ft = ₹484.3575",
    rounding: "To the nearest paisa, that's ₹484.36.",
    check: "That's the whole ₹484.36.",
  }
}

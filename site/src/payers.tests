import ./fixtures { small_building }

fn covered(payers: Payers) -> Text {
  small_building.filter(flat => payers.covers(flat)).map(flat => flat.name).join(" ")
}

const upstairs_in_b = Group { conditions: [:in_wings(["B"]), :floor(:more, 0)] }

test "a rule that names nobody covers everybody" {
  expect covered(Payers {}) == "A-001 A-101 B-001 B-101 B-201 B-301"
  expect Payers {}.describe() == "all flats"
}

test "a flat has to meet every condition of a group" {
  expect covered(Payers { included: [upstairs_in_b] }) == "B-101 B-201 B-301"
}

test "groups add flats, and exceptions take them away" {
  payers = Payers {
    included: [upstairs_in_b, Group { conditions: [:having("shop")] }],
    excepted: [Group { conditions: [:on_floors([1, 3])] }],
  }

  expect covered(payers) == "A-001 B-201"
  expect payers.describe()
    == "flats in wing B above the ground floor, plus flats listed with “shop”, "
      + "except flats on the 1st or 3rd floor"
}

test "an exception wins, even over a flat that's included by name" {
  by_name = Group { conditions: [:named(["A-101", "B-101"])] }
  expect covered(Payers { included: [by_name], excepted: [upstairs_in_b] }) == "A-101"
}

test "a condition is said back as what it does" {
  (condition, words, flats) = each(
    (Condition.area(:more, 700), "over 700 sq ft", "B-201 B-301"),
    (Condition.area(:at_least, 700), "of at least 700 sq ft", "B-101 B-201 B-301"),
    (Condition.area(:less, 500), "under 500 sq ft", "A-001"),
    (Condition.area(:at_most, 500), "of at most 500 sq ft", "A-001 A-101 B-001"),
    (Condition.floor(:at_least, 2), "on or above the 2nd floor", "B-201 B-301"),
    (Condition.floor(:less, 1), "below the 1st floor", "A-001 B-001"),
    (Condition.floor(:at_most, 1), "on or below the 1st floor", "A-001 A-101 B-001 B-101"),
    (Condition.lacking("parking"), "listed without “parking”", "A-001 B-001 B-301"),
  )
  payers = Payers { included: [Group { conditions: [condition] }] }
  expect (payers.describe(), covered(payers)) == ("flats {words}", flats)
}

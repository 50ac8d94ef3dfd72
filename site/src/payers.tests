import ./fixtures { six_flats }

fn covered(payers: Payers) -> Text {
  six_flats().filter(flat => payers.covers(flat)).map(flat => flat.name).join(" ")
}

const upstairs_in_b = Group { conditions: [:in_wings(["B"]), :floor(:more, 0)] }

test "a rule that names nobody covers everybody" {
  expect covered(Payers {}) == "A-001 A-101 B-001 B-101 B-201 B-301"
  expect Payers {}.describe() == "all flats"
}

test "a flat has to meet every condition of a group" {
  expect covered(Payers { included: [upstairs_in_b] }) == "B-101 B-201 B-301"
}

test "groups add flats, and exceptions take them away" {
  payers = Payers {
    included: [upstairs_in_b, Group { conditions: [:having("shop")] }],
    excepted: [Group { conditions: [:on_floors([1, 3])] }],
  }

  expect covered(payers) == "A-001 B-201"
  expect payers.describe()
    == "flats in wing B above the ground floor, plus flats listed with “shop”, "
      + "except flats on the 1st or 3rd floor"
}

import ./fixtures { small_building }
import ./payers { Condition, Group }

fn among(condition: Condition) -> Payers {
  Payers { included: [Group { conditions: [condition] }] }
}

fn shares_of(rule: Rule, flats: [Flat]) -> Text {
  :split(split) = share(rule, flats) else return "not shared"
  "{split.shares.map(share => share.text()).join(" + ")} = {split.total}"
}

test "the paise left over from an equal split go to the flats that are listed first" {
  rule = Rule { amount: 100, method: :shared, measure: :flats }
  expect shares_of(rule, small_building) == "16.67 + 16.67 + 16.67 + 16.67 + 16.66 + 16.66 = 100.00"
}

test "by area, a leftover paisa goes to the flat that lost most in rounding" {
  // The exact shares are 25.9259…, 37.0370… and 37.0370….
  upstairs = among(:named(["B-101", "B-201", "B-301"]))
  rule = Rule { amount: 100, method: :shared, measure: :area, payers: upstairs }
  expect shares_of(rule, small_building) == "0.00 + 0.00 + 0.00 + 25.92 + 37.04 + 37.04 = 100.00"
}

test "a rate is charged for each unit" {
  rule = Rule { amount: 300, method: :rate, measure: :feature("parking") }
  expect shares_of(rule, small_building)
    == "0.00 + 300.00 + 0.00 + 300.00 + 600.00 + 0.00 = 1200.00"
}

test "a rate is rounded to the nearest paisa for each flat" {
  areas: List<Extent> = [100.50, 100.49]
  flats = areas.map(area => Flat { name: "{area}", wing: "", floor: 0, area })
  expect shares_of(Rule { amount: 0.01, method: :rate, measure: :area }, flats)
    == "1.01 + 1.00 = 2.01"
}

test "an expense that nobody would pay isn't shared" {
  rule = Rule {
    amount: 100,
    method: each(Method.shared, Method.rate),
    measure: :feature("parking"),
  }

  expect share(rule, []) is :matches_no_flat
  expect share(Rule { ..rule, payers: among(:floor(:more, 3)) }, small_building) is :matches_no_flat
  expect share(Rule { ..rule, payers: among(:on_floors([0])) }, small_building)
    is :nothing_to_measure
}

test "the largest amount on the largest flats doesn't overflow" {
  flats = List.filled(2000, Flat { name: "1", wing: "", floor: 0, area: 100_000 })
  rule = Rule { amount: max_amount, method: :rate, measure: :area }
  expect share(rule, flats) is :too_large
  expect share(Rule { ..rule, method: :shared }, flats) is :split(split)
    and split.shares.all(share => share == 500_000)
}

test "a capped rate raises less, and a flat that comes to just the cap isn't capped" {
  rule = Rule { amount: 1, method: :rate, measure: :area, cap: 700 }
  expect shares_of(rule, small_building)
    == "300.00 + 500.00 + 500.00 + 700.00 + 700.00 + 700.00 = 3400.00"
  expect share(rule, small_building) is :split(split) and split.capped_count() == 2
}

test "a capped total is raised in full, or else isn't shared" {
  rule = Rule { amount: 4000, method: :shared, measure: :area, cap: 750 }
  expect shares_of(rule, small_building)
    == "403.84 + 673.08 + 673.08 + 750.00 + 750.00 + 750.00 = 4000.00"
  expect share(rule, small_building) is :split(split) and split.capped_count() == 3
  expect share(Rule { ..rule, cap: 666.66 }, small_building) is :cap_too_low
}

test "the limit on what a rate comes to goes by its capped charges" {
  flats = List.filled(2000, Flat { name: "1", wing: "", floor: 0, area: 100_000 })
  rule = Rule { amount: max_amount, method: :rate, measure: :area, cap: 500_000 }
  expect share(rule, flats) is :split(split) and split.total == max_amount
  expect share(Rule { ..rule, cap: 500_000.01 }, flats) is :too_large
}

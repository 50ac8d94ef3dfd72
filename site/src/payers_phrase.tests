import ./fixtures { covered_by }

test "a wing can be named in several ways, alone or in a list" {
  expect covered_by(
    each("all flats", "everyone", "wings A and B", "A & B wings", "in wing A and in wing B")
  ) == "A-001 A-101 B-001 B-101 B-201 B-301"
  expect covered_by(each("wing A", "A wing", "the A-wing flats", "wing-a only")) == "A-001 A-101"
}

test "floors can be listed, or be those above or below one" {
  expect covered_by("wing B above the ground floor") == "B-101 B-201 B-301"
  expect covered_by(each("the ground floor", "ground-floor flats", "below floor 1"))
    == "A-001 B-001"
  expect covered_by(each("2nd floor and above", "from the second floor", "above the 1st floor"))
    == "B-201 B-301"
  expect covered_by(each("wing B up to floor 1", "wing B 1st floor and below")) == "B-001 B-101"
  expect covered_by(each("floors 1 and 3", "the first and third floors")) == "A-101 B-101 B-301"
}

test "a range of floors includes both of its ends" {
  expect covered_by(
    each("floors 1 to 3", "floors 3-1", "1st floor up to 3rd floor", "from floor 1 to floor 3")
  ) == "A-101 B-101 B-201 B-301"
}

test "each word for a run of floors takes in the floor that it starts from" {
  ending =
    each("and above", "or above", "and up", "upwards", "onwards", "through 3", "upto 3", "– 3")
  expect covered_by("floor 1 {ending}") == "A-101 B-101 B-201 B-301"
}

test "a list of floors ends where it stops saying “floor”" {
  expect covered_by("ground floor and 2 parking").starts_with("[2] ")
  expect covered_by("all except flats on the ground floor and on the first floor") == "B-201 B-301"
}

test "flats can be picked by their area" {
  expect covered_by("flats over 700 sq ft") == "B-201 B-301"
  expect covered_by("flats of at least 700 sq ft") == "B-101 B-201 B-301"
  expect covered_by("flats under 500 sq ft") == "A-001"
  expect covered_by("flats up to 500 sq. ft.") == "A-001 A-101 B-001"
}

test "each word for a comparison points the right way" {
  (phrases, flats) = each(
    ("above|over|higher than|larger than|bigger than|more than", "B-201 B-301"),
    ("below|under|lower than|smaller than|less than", "A-001 A-101 B-001"),
    ("at most|up to|upto", "A-001 A-101 B-001 B-101"),
  )
  for words in phrases.split('|') { expect covered_by("flats {words} 700 sq ft") == flats }
}

test "flats can be picked by what they're listed with, or by their numbers" {
  expect covered_by("flats with parking") == "A-101 B-101 B-201"
  expect covered_by(each("flats without parking", "flats with no parking")) == "A-001 B-001 B-301"
  expect covered_by(each("rented flats", "flats that are rented", "b101 and B/301"))
    == "B-101 B-301"
  expect covered_by("all flats, except the shops, B-201 and the first floor") == "B-001 B-301"
  expect covered_by("except wing B") == "A-001 A-101"
}

test "“and” adds flats, unless it goes on describing the same ones" {
  expect covered_by("the shops and rented flats") == "A-001 B-101 B-301"
  expect covered_by("flats above the ground floor and below the 2nd floor") == "A-101 B-101"
  expect covered_by("wing B, above the ground floor, with parking") == "B-101 B-201"
  expect covered_by("1st floor and above 600 sq ft") == "B-101"
  expect covered_by("wing A and wing B above the 2nd floor") == "B-301"
  expect covered_by("wing A plus wing B above the 2nd floor") == "A-001 A-101 B-301"
}

test "a name that isn't in the list is refused, even as an exception" {
  expect covered_by("wings A and C") == "[wings A and C] No flat is in wing C."
  expect covered_by("all flats except shpos")
    == "[shpos] “shpos” isn't understood here, and no flat is listed with it."
  expect covered_by("all flats except A-101 and A-999")
    == "[A-999] There's no flat A-999 in the list."
}

test "a phrase that's unfinished or could mean two things is refused" {
  expect covered_by(each("the", "wing A and", "all flats in", "all flats except"))
    .contains("Say which flats")
  expect covered_by("flats above 2").starts_with("[2] Give a floor or an area")
  expect covered_by("flats with parking and shops").starts_with("[and shops] Write “and with shop”")
  expect covered_by("wing B below floor 1 or above floor 2")
    == "[or] Name the flats again after “or”."
}

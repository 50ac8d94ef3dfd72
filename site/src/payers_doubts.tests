import ./fixtures { charges, covered_by, flag, small_building, small_flats }
import ./money { Rupees }

fn paying(phrase: Str) -> List<Text> {
  charges("Paint ₹900 shared equally among {phrase}", small_flats).keys()
}

// Exceptions

test "what follows an exception that's set apart isn't taken for more of it" {
  aside = each(" (except the ground floor)", ", except the ground floor,")
  expect not charges("Lift ₹900 shared equally among all flats{aside} in wing B").has("A-101")
}

test "a second “except” is refused, since it could take flats away or put them back" {
  expect covered_by("all flats except wing B {each("except", "but not")} B-101")
    .contains("] Use “except” once")
}

test "an exception that takes no flat away is refused" {
  expect covered_by("wing B except B-101 and wing A")
    .starts_with("[except B-101 and wing A] Part of this")
}

test "each flat that's excepted by name has to be one that would have paid" {
  // A-102 may be a slip for B-102, which mustn't then be billed.
  joiner = each(" and ", ", ", " & ", " or ", " plus ", " and flat ")
  for names in ["B-101{joiner}A-102", "A-102{joiner}B-101"] {
    expect flag("Lift ₹1,300 shared equally among wing B except {names}")
      .starts_with("[except {names}] Part of this excepts no flat.")
  }

  lift = charges("Lift ₹1,300 shared equally among wing B except B-101 and B-102")
  expect lift.size == 13 and not lift.has("B-101") and not lift.has("B-102")
}

// Lists of groups

test "a comma alone doesn't add flats" {
  expect covered_by(each("wing B, first floor", "all flats, wing B only"))
    .starts_with("[,] Write “and” here")
}

const just_the_place = "Write just the wing or the floor"

test "“wing A shops and flats” doesn't bill the whole society" {
  tank = "Water tank ₹27,000 shared equally among"
  for who in [
    "wing A shops and flats",
    "the flats and shops in wing A",
    "ground floor shops and flats",
  ] {
    expect flag("{tank} {who}").starts_with("[{who}] ")
      and flag("{tank} {who}").contains(just_the_place)
  }

  expect charges("{tank} wing A flats and shops") == charges("{tank} wing A")
  expect charges("{tank} wing A").values() == List.filled(12, Rupees(2250))
  expect charges("{tank} shops and flats").values() == List.filled(27, Rupees(1000))
  expect charges("Water tank ₹23,000 shared equally among shops and flats above the ground floor")
      .values()
    == List.filled(23, Rupees(1000))
}

const bare_words: List<Text> = [
  "flats", "the flats", "all flats", "Members", "households", "everyone",
]

test "words that are joined by “and” to a wing or a floor never reach beyond it" {
  set_time_limit(120s)
  place = each("wing B", "the B-wing", "the 1st floor", "floors 1 to 2", "flats above floor 2")
  bare = bare_words[each(0..bare_words.size)]
  for placed in [place, "rented flats in {place}", "{place} rented flats"] {
    for joiner in [" and ", " & ", ", and "] {
      phrases: List<Text> = [
        "{placed}{joiner}{bare}",
        "{bare}{joiner}{placed}",
        "{placed}, shops{joiner}{bare}",
        "{bare}, shops{joiner}{placed}",
        "A-101 plus {placed}{joiner}{bare} except B-301",
        "all flats except {bare}{joiner}{placed}",
      ]
      expect phrases.filter(phrase => not covered_by(phrase).contains(just_the_place)) == []
    }
  }
}

test "a bare “flats” is every flat, if no “and” joins it to a wing or a floor" {
  bare = bare_words[each(0..bare_words.size)]
  phrases: List<Text> = [
    "shops and {bare}",
    "{bare} and flats over 600 sq ft",
    "A-101 and {bare}",
    "wing A plus {bare}",
    "wing A or {bare}",
    "wing A plus shops and {bare}",
    "{bare} and shops plus the 1st floor",
  ]
  expect phrases.filter(phrase => covered_by(phrase) != covered_by("all flats")) == []
  expect covered_by("shops and {bare} except wing B") == "A-001 A-101"
}

// Brackets

test "words aren't joined across a bracket" {
  expect not charges("Paint ₹900 shared among wing A (shops and rented flats)").has("B-202")
  expect charges("Water ₹50 per tap (flat B-103)").values() == [300]
}

const parts: List<Text> = ["wing A", "wing B", "ground floor", "first floor", "rented flats"]

test "words that are set apart are billed as they're grouped, or else flagged" {
  (a, b) = (parts[each(0..parts.size)], parts[each(0..parts.size)])
  c = parts[each(0..parts.size)]
  for flat in small_building {
    [in_a, in_b, in_c] = [a, b, c].map(part => paying(part).has(flat.name)) else panic("three")
    readings: List<(Text, Bool)> = [
      ("{a} (except {b}) in {c}", in_a and not in_b and in_c),
      ("{a}, except {b}, in {c}", in_a and not in_b and in_c),
      ("{a} (except {b}) and {c}", (in_a and not in_b) or in_c),
      ("({a} except {b}) plus {c}", (in_a and not in_b) or in_c),
      ("{a} plus ({b} except {c})", in_a or (in_b and not in_c)),
      ("{a} ({b} and {c})", in_a and (in_b or in_c)),
      ("({a} and {b}) in {c}", (in_a or in_b) and in_c),
      ("{a} and ({b} in {c})", in_a or (in_b and in_c)),
      ("{a} ({b}) and {c}", (in_a and in_b) or in_c),
    ]
    for (phrase, is_meant) in readings {
      billed = paying(phrase)
      if not billed.is_empty() { expect (phrase, billed.has(flat.name)) == (phrase, is_meant) }
    }
  }

  expect paying("{a} ({b}) (except {c})") == paying("{a} in {b} except {c}")
  expect paying("({a} in {b}) plus ({c})") == paying("{a} in {b} plus {c}")
}

test "who pays can go in brackets, without changing how it's shared" {
  how = each("shared by taps", "shared by area", "per tap", "per parking", "per sqft")
  who = each("flat B-103", "flats in wing B", "flats over 600 sq. ft.")
  expect charges("Water ₹50 {how} ({who})") == charges("Water ₹50 {how} for {who}")
}

// The conditions of a group

test "words after a list of flats can't quietly take one off it" {
  (phrase, name) = each(
    ("wing B except B-101 and B-202 (rented)", "B-101"),
    ("A-101 and A-001 on the ground floor", "A-101"),
    ("wing B plus A-101 - A-103", "A-101"),
  )
  expect flag("Leak ₹900 shared equally among {phrase}").contains("] {name} is named, but")
}

const write_plus = "[wing A and wing B] Write “plus”"

test "floors that are named after a second wing are billed in full, or the line is flagged" {
  lift = "Lift ₹42,000 shared equally"
  unclear: List<Text> = [
    "among floors 1 to 3 of wing A and wing B floors 1 to 4",
    "among shops in wing A and wing B ground floor flats",
    "except shops in wing A and wing B ground floor flats",
  ]
  for who in unclear { expect flag("{lift} {who}").starts_with(write_plus) }

  clear: List<Text> = [
    "floors 1 to 3 of wing A plus wing B floors 1 to 4",
    "wing A floors 1 to 3 and wing B floors 1 to 4",
    "flats in wing A and wing B above the ground floor",
  ]
  for who in clear {
    billed = charges("{lift} among {who}")
    expect billed.values() == List.filled(21, Rupees(2000)) and billed.has("B-401")
  }
}

const narrowings: List<Text> = [
  "floors 1 to 2", "ground floor", "flats above the 1st floor", "shops", "rented flats",
  "flats with parking", "flats without parking",
]

fn narrowing_pairs() -> List<(Text, Text)> {
  narrowings.flat_map(first => narrowings.map(second => (first, second)))
}

test "two wings that each have words of their own are told to use “plus”" {
  set_time_limit(120s)
  (one, other) = each(("wing A", "wing B"), ("A wing", "B-wing"), ("wing B", "in wing A"))
  how = each("equally among", "equally except", "by")
  for (before, after) in narrowing_pairs() {
    (start, end) = ("Lift ₹900 shared {how} {before} in {one}", "{other} {after}")
    for joiner in ["and", "&"] {
      line = "{start} {joiner} {end}"
      expect (line, flag(line, small_flats).contains("] Write “plus”")) == (line, true)
    }

    expect not flag("{start} plus {end}", small_flats).contains("] Write “plus”")
  }
}

test "a measure counts as a wing's own words only if it's a kind of flat, straight after “by”" {
  wings = "in wing A and wing B above the ground floor"
  expect flag("Lift ₹900 shared by rented {wings}", small_flats).starts_with(write_plus)
  for how in ["as per rented", "by the number of rented", "by rented for flats", "by parking"] {
    expect flag("Lift ₹900 shared {how} {wings}", small_flats) == "billed"
  }
}

test "wings that are narrowed on just one side, or share the word “wing”, are one list" {
  set_time_limit(120s)
  wings = each("wings A and B", "A and B wings", "wing A and B", "wing A or wing B")
  for (before, after) in narrowing_pairs() {
    in_both = covered_by(before).words().list().filter(name => covered_by(after).contains(name))
    expect covered_by("{before} in {wings} {after}") == in_both.join(" ")
  }

  for words in narrowings {
    for phrase in ["{words} in wing A and wing B", "flats in wing A and wing B {words}"] {
      expect covered_by(phrase) == covered_by(words)
    }
  }

  expect covered_by("flats over 600 sq ft in wing A and wing B above floor 1") == "B-201 B-301"
  expect charges(
    "Water ₹700 shared by taps in wing A and wing B above the ground floor",
    small_flats,
  ).values() == [300, 400]
}

// Counts and features

const count_or_one = "This number may be a count."

test "a count of floors isn't billed to one floor" {
  lift = "Lift ₹9,000 shared equally"
  expect flag("{lift} among all 4 floors of wing B").starts_with("[4] {count_or_one}")
  expect flag("{lift} across 3 floors of wing A").starts_with("[3] {count_or_one}")
  for who in ["the 4th floor of wing B", "floor 4 flats in wing B"] {
    expect charges("{lift} among {who}").map((flat, paid) => "{flat} {paid}")
      == ["B-401 3000.00", "B-402 3000.00", "B-403 3000.00"]
  }

  for who in ["floors 1 to 3 of wing A", "1 to 3 floors of wing A"] {
    expect charges("{lift} among {who}").values() == List.filled(9, Rupees(1000))
  }
}

const flats_one_to_six = """
  1 Gala, ground floor, 300 sq ft, shop
  2 Rao, ground floor, 400 sq ft, shop
  3 Shah, 1st floor, 600 sq ft, 2 BHK
  4 Iyer, 1st floor, 450 sq ft, 1 BHK
  5 Nair, 2nd floor, 600 sq ft, 2 BHK
  6 Desai, 2nd floor, 900 sq ft, 3 BHK
  """

test "a count of flats isn't billed to one flat" {
  security = "Security ₹6,000 shared equally"
  for who in [
    "among all 6 flats",
    "among the 6 members",
    "except the 2 shops",
    "among 3 BHK flats",
  ] {
    expect flag("{security} {who}", flats_one_to_six).contains(count_or_one)
  }

  expect charges("{security} among flats 3 and 4", flats_one_to_six)
      .map((flat, paid) => "{flat} {paid}")
    == ["3 3000.00", "4 3000.00"]
  others = charges("{security} except shop 2", flats_one_to_six)
  expect others.values() == List.filled(5, Rupees(1200)) and not others.has("2")
}

// Every number from 1 to 4 is both a flat and a floor here, and any flat fits any of the words.
fn look_alike_flats() -> Text {
  details = "500 sq ft, shop, rented, 1 parking, 1 BHK"
  List.filled_by(4, at => "{at + 1}, floor {at + 1}, {details}\nA-{at + 1}01, {details}").join("\n")
}

const counted_things: List<Text> = [
  " floors", " Floors of wing A", " floors and above", " flats", " flat", " households", " MEMBERS",
  " shops", " shop", " rented flats", " parking spaces", " car parking flats", " BHK flats", "BHK",
  "-BHK flats",
]

test "a number that could be a count is flagged, whatever it counts and wherever it is" {
  set_time_limit(120s)
  (count, lead) = (each(1..=4), each("", "all ", "the ", "all the ", "from ", "wing A "))
  for things in counted_things {
    who = "{lead}{count}{things}"
    lines: List<Text> = [
      "Paint ₹900 shared equally among {who}",
      "Paint ₹900 shared by area except {who}",
      "Paint shared by {who} equally: ₹900",
      "Paint ₹900 per flat ({who}), at most ₹800 a flat",
      "Paint ₹900 shared among the ground floor plus {who}",
      "Paint ₹900 shared among shops and {who}, except A-101",
      "Paint ₹900 shared among flats on the 2nd floor ({who})",
    ]
    for flats in [look_alike_flats(), small_flats] {
      expect lines.filter(line => flag(line, flats) == "billed") == []
    }
  }
}

test "a number that names a flat, a floor or a wing is billed, whatever comes after it" {
  (who, meant) = each(
    ("flat 2", "2"),
    ("shop 2", "2"),
    ("flat - 2", "2"),
    ("flat (2)", "2"),
    ("2, 3 and 4", "2 3 4"),
    ("flats 2 & 4", "2 4"),
    ("A-101 and 3", "A-101 3"),
    ("A-101", "A-101"),
    ("floor 2", "2 A-201"),
    ("the 2nd floor", "2 A-201"),
    ("floors 2 to 3", "2 A-201 3 A-301"),
    ("floors 2-3", "2 A-201 3 A-301"),
    ("floors 1 and 4", "1 A-101 4 A-401"),
    ("flats above floor 3", "4 A-401"),
    ("wing 2", "2-901"),
  )
  flats = look_alike_flats()
    + (if who == "wing 2" { "\n901, wing 2, 500 sq ft, shop, rented, 1 BHK" } else { "" })
  for things in ["", " flats", " members", " shops", " rented flats", " BHK"] {
    line = "Paint ₹900 shared among {who}{things}"
    expect (line, charges(line, flats).keys().join(" ")) == (line, meant)
  }
}

test "a number isn't a count of what's set apart from it, or of “floor”" {
  aside = each("(shop)", "- rented")
  expect charges("Paint ₹900 shared among 2 {aside}", look_alike_flats()).keys() == ["2"]
  expect paying("2 floor") == ["B-201"] and paying("1, 2 and 3 floors of wing A") == ["A-101"]
}

test "sharing among things that a flat can have several of is flagged, with both wordings" {
  expect flag("Garage repairs ₹20,000 shared equally among parking spaces")
    == "[parking spaces] To count every parking space, write “shared by parking”. To count each flat once, write “among flats with parking”."
  expect flag("Water ₹18,640 shared among all taps")
    == "[taps] To count every tap, write “shared by taps”. To count each flat once, write “among flats with taps”."
}

test "when things are the payers, each one pays the same or the line is flagged" {
  things = each("parking", "parking spaces", "car parking slots", "taps", "balconies")
  (first, second) = (each(1..=3), each(0..=2))
  flats = "A-101, 500 sq ft, {first} {things}\nA-102, 500 sq ft, {second} {things}"
  total = "₹{100 * (first + second)}"
  lines: List<Text> = [
    "Repairs {total} shared equally among {things}",
    "Repairs {total} shared among all the {things} in wing A",
    "Repairs {total} shared equally by {things}",
    "Repairs {total} split between first floor {things} equally",
    "Repairs {total} shared among A-101 plus {things}",
    "Repairs ₹100 each for {things}",
  ]
  for line in lines {
    expect charges(line, flats).values()
      == List.filled(if max(first, second) > 1 { 0 } else { first + second }, Rupees(100))
  }
}

test "when flats are the payers, it doesn't matter how many things they have" {
  flats = "A-101, 500 sq ft, 1 parking\nA-102, 500 sq ft, {each(1..=3)} parking\nA-103, 500 sq ft"
  for who in ["flats with parking", "flats that have parking spaces", "parking flats"] {
    expect charges("Gate ₹200 shared equally among {who}", flats).values() == [100, 100]
  }

  for who in ["parking spaces", "A-101 plus parking"] {
    expect charges("Gate ₹200 shared equally except {who}", flats).keys() == ["A-103"]
  }
}

// Floors

test "a floor after a limit is another group, if it adds something or goes on" {
  expect covered_by("flats above the 2nd floor and the ground floor") == "A-001 B-001 B-301"
  expect covered_by("wing A above the ground floor and the 2nd floor of wing B") == "A-101 B-201"
}

test "a run of floors isn't billed as a single floor" {
  expect flag("Lift ₹900 shared equally from the first floor").contains("] Write “on”")
  expect flag("Lift ₹900 shared equally except ground floor and above third floor") != "billed"
  expect flag("Lift ₹900 shared equally among wing B above the ground and first floors")
    .contains("] Give just one floor")
}

fn ways_to_say(floor: Int) -> List<Text> {
  (word, short) = (["first", "second", "third"][floor - 1], ["1st", "2nd", "3rd"][floor - 1])
  ["floor {floor}", "{word} floor", "the {word} floor", "{short} floor", "the {short} floor"]
}

test "however a floor is written, a run that starts from it is billed whole or flagged" {
  (limit, floor) = (each(1..=3), each(0..=4))
  for said in ways_to_say(limit) {
    readings: List<(Text, Bool)> = [
      ("from {said}", floor >= limit),
      ("from {said} of wing B", floor >= limit),
      ("above the ground and {said}", floor > limit),
      ("above the ground floor and {said}", floor > limit),
      ("among ground floor and above {said}", floor == 0 or floor > limit),
      ("among 4th floor or below {said}", floor == 4 or floor < limit),
      ("except ground floor and above {said}", 0 < floor <= limit),
    ]
    for (phrase, is_meant) in readings {
      billed = charges("Lift ₹900 shared equally {phrase}")
      expect billed.is_empty() or billed.has("B-{floor}01") == is_meant
    }

    for phrase in ["among flats from {said}", "from {said} upwards", "from {said} to floor 4"] {
      expect charges("Lift ₹900 shared equally {phrase}").has("B-{floor}01") == (floor >= limit)
    }
  }
}

// An old building, whose flats are numbered straight up it, two to a floor.
fn numbered_flats(digits: Int) -> Text {
  List.filled_by(8, at => "{(at + 1).zero_pad(digits)}, floor {at / 2}, 500 sq ft").join("\n")
}

test "a flat's number isn't taken for a floor" {
  expect flag("Lift ₹900 shared equally except flat 3 and the ground floor", numbered_flats(1))
    .starts_with("[3] 3 could be a flat or a floor.")
}

test "a flat and a floor that are listed together both pay, and no others, or it's flagged" {
  (digits, number, floor) = (each(1, 3), each(1..=8), each(1..=3))
  (flats, name) = (numbered_flats(digits), number.zero_pad(digits))
  meant = List
    .filled_by(8, at => at)
    .filter(at => at + 1 == number or at / 2 == floor)
    .map(at => (at + 1).zero_pad(digits))
  for said in ways_to_say(floor) {
    for who in ["flat {name} plus {said}", "{said} and flat {name}"] {
      expect charges("Paint ₹900 shared among {who}", flats).keys() == meant
    }

    var unclear: List<Text> = ["flat {name} and {said}", "{name} & {said}"]

    // "Floor 1 and 3" is two floors, but no floor is written as 003.
    if digits == 3 { unclear.push("{said} and {name}") }
    for who in unclear {
      billed = charges("Paint ₹900 shared among {who}", flats).keys()
      if not billed.is_empty() { expect (who, billed) == (who, meant) }
    }
  }

  for who in ["floors 1 and 3", "1st and 3rd floors"] {
    expect charges("Paint ₹900 shared among {who}", flats).size == 4
  }
}

test "“between the 1st and 4th floors” doesn't skip the 2nd and 3rd" {
  for floors in [
    "the 1st and 4th floors",
    "floors 1 and 4",
    "the first floor and the fourth floor",
  ] {
    problem = flag("Lift ₹2,100 shared equally between {floors}")
    expect problem.contains("“among floors 1 to 4”") and problem.contains("“among floors 1 and 4”")
  }

  billed: List<(Text, Int)> = [
    ("₹2,100 shared equally among floors 1 to 4", 21),
    ("₹900 shared equally among floors 1 and 4", 9),
    ("₹2,700 shared equally between wing A and wing B", 27),
  ]
  for (terms, count) in billed {
    expect charges("Lift {terms}").values() == List.filled(count, Rupees(100))
  }
}

test "however two floors follow “between”, it's flagged, and each way out bills what it says" {
  set_time_limit(120s)
  (low, high) = each((0, 1), (0, 3), (1, 3), (3, 2))
  pairs = ["floors {low} and {high}", "Floor {low} & {high}", "({low} and {high}th floors)"]
    + ways_to_say(high).flat_map(second => {
      firsts: List<Text> = if low == 0 { ["ground", "the ground-floor"] } else { ways_to_say(low) }
      firsts.flat_map(first => ["{first} and {second}", "{first}, and on {second}"])
    })

  (run, ends) = ("among floors {low} to {high}", "among floors {low} and {high}")
  for pair in pairs {
    lines: List<Text> = [
      "Lift ₹900 shared equally between {pair}",
      "Lift ₹900 split BETWEEN {pair} of wing B by area",
      "Lift ₹900 per flat between {pair}, except A-101",
      "Lift shared among flats between {pair}: ₹900",
    ]
    for line in lines {
      problem = flag(line, small_flats)
      expect problem.contains("“{run}”") and problem.contains("“{ends}”")
    }
  }

  for floor in 0..=4 {
    expect charges("Lift ₹900 shared {run}").has("B-{floor}01")
      == (min(low, high) <= floor <= max(low, high))
    expect charges("Lift ₹900 shared {ends}").has("B-{floor}01") == (floor == low or floor == high)
  }
}

test "before anything but two floors, “between” is “among”" {
  who = each(
    "floors 1 to 3",
    "floors 1, 2 and 4",
    "the ground floor and wing B",
    "the 2nd floor and above",
    "flats on floors 1 and 3",
    "A-101 and B-401",
  )
  billed = charges("Lift ₹900 shared between {who}")
  expect not billed.is_empty() and billed == charges("Lift ₹900 shared among {who}")
  expect charges("Pipe ₹900 shared between 1 and 4", numbered_flats(1)).keys() == ["1", "4"]
  expect charges("Pipe between floors 1 and 4 ₹900 shared among wing B").size == 15
}

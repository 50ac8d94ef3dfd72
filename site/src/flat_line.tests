import ./fixtures { as_flag, charges }
import ./register { read_register }
import ./sheet { lines_of }

fn read_back(line: Str) -> Text {
  var marks = List<Mark>()
  flat = read_flat(line, edit marks) catch problem { return as_flag(line, problem) }

  features = flat.features.map((name, count) => " {name}={count.to_int(:down)}").join("")
  "{flat.name} ({flat.household}) wing={flat.wing} floor={flat.floor} area={flat.area}{features}"
}

test "a flat has a wing, a floor, an area and whatever else is listed" {
  expect read_back("a-1203 Mrs. D'Souza, 1,050.25 sq. ft., 2 parking spaces, 5 taps, Rented")
    == "A-1203 (Mrs. D'Souza) wing=A floor=12 area=1050.25 parking=2 tap=5 rented=1"
  expect read_back("B/002, जोशी, no parking, 400sqft")
    == "B-002 (जोशी) wing=B floor=0 area=400.00 parking=0"
}

test "the wing and the floor come from the number, unless they're given" {
  expect read_back("G2, 300 sq ft") == "G2 () wing= floor=0 area=300.00"
  expect read_back("G12, 300 sq ft") == "G12 () wing= floor=0 area=300.00"
  expect read_back("G201, 300 sq ft") == "G-201 () wing=G floor=2 area=300.00"
  expect read_back("C1-G2, 300 sq ft") == "C1-G2 () wing=C1 floor=0 area=300.00"
  expect read_back("301A, 300 sq ft") == "301A () wing= floor=3 area=300.00"
  expect read_back("7, wing b, 2nd floor, 300 sq ft") == "B-7 () wing=B floor=2 area=300.00"
  expect read_back("101, ground floor, 300 sq ft") == "101 () wing= floor=0 area=300.00"
}

test "a flat isn't listed outside the wing that its line gives" {
  line = each("A-G1/G2 Shah", "A-101/A Shah, 1st floor", "101, B wing", "101-B Shah")
  expect read_back("{line}, 600 sq ft").ends_with("as in A-101, A-101A or A-G1.")
}

test "however a line gives its wing, the flat is in that wing or is flagged" {
  (wing, door) = (each("B", "C1", "B-1"), each("101", "1203", "G1"))
  plain: List<Text> = [
    "{wing}-{door}",
    "{wing}/{door}",
    "{door}, wing {wing}",
    "{wing}-{door} Wing Chan",
  ]
  var odd: List<Text> = ["{door}, {wing} wing", "{door} wing {wing}", "{door} Shah ({wing}-Wing)"]
  for sign in ["/", "-"] {
    for part in ["2", "A", "G2", "Guy"] { odd.push("{wing}-{door}{sign}{part}") }

    if door != "G1" { odd.push("{door}{sign}{wing} Shah") }
  }

  odd.extend(["{wing}-G-1", "{wing}\u{2011}{door}", "•{wing}-{door}"])
  for start in plain + odd {
    listed = read_back("{start}, ground floor, 600 sq ft")
    if plain.has(start) or not listed.starts_with("[") { expect listed.contains(" wing={wing} ") }
  }
}

test "the first letter of a name isn't a wing" {
  name = each("D'Souza", "D’Souza", "A. Shah", "Shah")
  expect read_back("101-{name}, 600 sq ft") == "101 ({name}) wing= floor=1 area=600.00"
}

test "a flat can reach each limit" {
  expect read_back("A-9901, 1,00,000 sq ft, 1,00,000 taps")
    == "A-9901 () wing=A floor=99 area=100000.00 tap=100000"
}

test "a flat that's pasted with an unseen mark still pays with its wing" {
  flats = "\u{200e}A-101, 500 sq ft, 1 parking\u{200b}\nA-102, 500 sq ft, 1 parking"
  expect charges("Lift ₹900 shared equally among wing A", flats).values() == [450, 450]
  expect charges("Parking ₹400 per parking space", flats).values() == [400, 400]
}

test "rows can be pasted from a spreadsheet" {
  expect read_back("A-101\tShah\t650\t1") == "A-101 (Shah) wing=A floor=1 area=650.00 parking=1"
  expect read_back("A-101\t\t650\t") == "A-101 () wing=A floor=1 area=650.00"
  expect read_back("A-101\tShah\t\t1")
    .starts_with("[A-101] Flat A-101 needs a comma and then an area")
}

const cell_words: List<Text> = [
  "", "Yes", "y", "NO", "n", "Nil", "-", "0", "2", "parking", "spaces", "P-12", "N/A", "two",
  "cars", "floor", "?", "हो",
]

// All the parking cells that those words can make, and what the flat is then listed with.
table listed_parking(cell: Str) -> Str? {
  ""                                       => ""
  "yes" or "y"                             => " parking=1"
  "no" or "n" or "nil" or "-"              => " parking=0"
  "no parking" or "no parking spaces"      => " parking=0"
  "0" or "0 parking" or "0 parking spaces" => " parking=0"
  "2" or "2 parking" or "2 parking spaces" => " parking=2"
  else                                     => none
}

test "whatever is in a row's fourth cell, it gives the parking or the row is flagged" {
  (row_end, other_details) = each(("", ""), ("\r", ""), ("\trented", " rented=1"))
  first = cell_words[each(0..cell_words.size)]
  for second in cell_words {
    for third in cell_words {
      cell = "{first} {second} {third}".words().list().join(" ")
      expected = match listed_parking(cell.lower_ascii()) {
        some(spaces) => "A-101 (Shah) wing=A floor=1 area=650.00{spaces}{other_details}"
        none => "[{cell}] Give the number of parking spaces here, such as 0, 1 or 2."
      }

      expect read_back("A-101\tShah\t650\t{cell}{row_end}") == expected
    }
  }
}

test "only tabs count towards the fourth cell" {
  expect read_back("A-101\tShah\t650, rented\tYes").ends_with(" rented=1 parking=1")
  expect read_back("A-101\t\t1,050\tY").ends_with(" area=1050.00 parking=1")
  expect read_back("A-101, Shah, 650, rented{each("", "\t")}").ends_with(" area=650.00 rented=1")
  expect read_back("A-101, Shah, 650, 2").ends_with(" area=650.00 parking=2")
}

test "a bare number goes by its place among commas and tabs, but “Yes” is parking only in a cell" {
  expect read_back("A-101 Shah, rented, 650, 2")
    == "A-101 (Shah) wing=A floor=1 area=650.00 rented=1 parking=2"
  expect read_back("A-101 Shah, 650, 2").starts_with("[,] Say what this is")
  expect read_back("A-101, Shah, 650, Yes") == "A-101 (Shah) wing=A floor=1 area=650.00 yes=1"
  expect read_back("A-101\tShah\t650\tYes") == "A-101 (Shah) wing=A floor=1 area=650.00 parking=1"
}

const name_parts: List<Text> = [
  "Shah", "Meena Shah", "A. K. Rao", "जोशी", "D'Souza (HUF)", "Noor", "2",
]

test "whatever commas a pasted name has, it's kept whole and changes nothing else" (
  picks: List<(u8, Bool)>,
) {
  var name = "Anil"
  for (pick, has_space) in picks {
    name.add("{if has_space { ", " } else { "," }}{name_parts[Int(pick) % name_parts.size]}")
  }

  for rest in ["650", "650\t1", "1,050 sq ft\t2, rented", "650, 3 taps\tYes\tshop", "650\t"] {
    plain = read_back("A-101\tAnil\t{rest}")
    expect plain.starts_with("A-101 (Anil) ")
    expect read_back("A-101\t{name}\t{rest}") == plain.replace("Anil", name)
  }
}

test "outside a pasted name's cell, a comma ends the name" {
  line = each(
    "A-101\tShah, 650 sq ft, rented",
    "A-101, Shah, rented\t650 sq ft\t",
    "A-101 Shah, rented, 650 sq ft\t\t",
  )
  expect read_back(line) == "A-101 (Shah) wing=A floor=1 area=650.00 rented=1"
}

test "details can be typed after a pasted number of spaces, but “Yes” has to be the whole cell" {
  expect read_back("A-101\tShah\t650\t2, rented").ends_with(" parking=2 rented=1")
  expect read_back("A-101\tShah\t650\tYes, two").starts_with("[Yes, two] Give the number")
}

test "a pasted parking column is billed, and a slot's number in it is flagged" {
  rows = """
    A-201|Iyer|650|Yes
    A-202|Rao|650|No
    A-203|Shah|650|2
    A-204|Sen|650|-
    B-101|Nair|700|P-12
    """
  flats = rows.replace("|", "\t")
  paid = charges("Parking ₹400 per parking space", flats)
  expect paid.keys() == ["A-201", "A-203"] and paid.values() == [400, 800]
  expect read_register(lines_of(flats)).lines.map(line => line.outcome is :flagged(_))
    == [false, false, false, false, true]
}

const joined_message = "This joins two flats. List it under one number, or on two lines."

test "a joined flat is flagged" {
  number = each("A-101/102", "A-101 & 102", "101/102", "A-101 & A 102", "101-A + 102")
  expect read_back("{number} Shah, 1,300 sq ft") == "[{number}] {joined_message}"
}

test "a wing and a door aren't a joined flat" {
  expect read_back("A/101 Shah, 650 sq ft") == "A-101 (Shah) wing=A floor=1 area=650.00"
  expect read_back("A1-101 Shah, 650 sq ft") == "A1-101 (Shah) wing=A1 floor=1 area=650.00"
}

type Door = Int where 1 <= it <= 9999

const wings: List<Text> = ["", "A", "A-", "b/", "C1-", "Tulsi-"]

test "two doors never make one flat, however they're joined" (one: Door, other: Door) {
  for wing in wings {
    for sign in ["/", "-", "–", "&", "+"] {
      for joiner in ["{sign}", " {sign} ", "{sign} ", "A{sign}", "{sign}{wing}", " {sign} {wing}"] {
        number = "{wing}{one.zero_pad(3)}{joiner}{other.zero_pad(3)}"
        expect read_back("{number} Shah, 650 sq ft") == "[{number}] {joined_message}"
        expect read_back("{number}\tShah\t650\t1") == "[{number}] {joined_message}"
      }
    }
  }
}

test "one door is one flat, whatever digits follow it" (door: Door) {
  for wing in wings {
    name = "{wing.upper_ascii().trim_chars(ascii_set("-/"))}-{door.zero_pad(3)}".trim_prefix("-")
    for rest in [" - Shah & Sons", " - 24 Seven", " - Cafe247", " 108 Ambulance", "\tK108 Stores"] {
      expect read_back("{wing}{door.zero_pad(3)}{rest}, 650 sq ft").starts_with("{name} (")
    }
  }
}

test "a shop isn't listed as a household named “shop”" {
  (line, word) = each(
    ("A-001, shop, 300 sq ft", "shop"),
    ("A-001 Shop, 300 sq ft", "Shop"),
    ("A-101, rented, 650 sq ft", "rented"),
    ("B-101\tShah, rented\t700 sq ft\t1", "rented"),
  )
  expect read_back(line).starts_with("[{word}] Put “{word.lower_ascii()}” at the end of the line")
}

test "a shop can be named “Shop” if it's listed as one too" {
  expect read_back("A-001, 300 sq ft, shop") == "A-001 () wing=A floor=0 area=300.00 shop=1"
  expect read_back("A-001 Shop, 300 sq ft, shop")
    == "A-001 (Shop) wing=A floor=0 area=300.00 shop=1"
  expect read_back("A-001 Cake Shop, 300 sq ft") == "A-001 (Cake Shop) wing=A floor=0 area=300.00"
}

test "a flat with “shop” or “rented” in its name's place never pays a rule that excepts those" {
  (word, other) = each(("shop", "rented"), ("rented", "shop"))
  for said in [word, word.upper_ascii(), "{word}.", "\u{200e}{word}\u{a0}"] {
    rows: List<Text> = [
      "A-001 {said}, 300 sq ft",
      "A-001 - {said}, 300 sq ft, 1 parking",
      "A-001, {said}, 300 sq ft, {other}",
      "A-001\t{said}, 300 sq ft",
      "A-001\t{said}\t300\t0",
      "A-001\t{said}, Shah\t300",
      "A-001\tShah,{said},Rao\t300\t1",
      "A-001\tShah, {said}\t300\t1",
    ]
    line = "Water ₹90 shared equally except {word}"
    rest = "A-101, 500 sq ft\nA-102, 500 sq ft, {word}"
    for row in rows {
      expect (row, charges(line, "{row}\n{rest}").keys()) == (row, ["A-101"])

      // Doing as the flag says lists it.
      mended = "{row}, {word}\n{rest}"
      expect charges("Sign ₹90 shared among {word}", mended).keys() == ["A-001", "A-102"]
    }
  }
}

test "a line that's in doubt is refused, and the place is pointed out" {
  (line, problem) = each(
    ("Shah, 650 sq ft", "[Shah] Begin with the flat's number"),
    ("A-7 Shah, 650 sq ft", "[A-7] Flat A-7 needs a comma and then a floor"),
    ("A-101 Shah 1 parking, 650 sq ft", "[parking] Put a comma between"),
    ("A-101\tShah, 1 parking\t650", "[parking] Move this detail out of the name's cell"),
    ("A-101 - 650 sq ft", "[sq] Put a comma between"),
    ("A-101, 650 sq ft 1 parking", "[1] Put a comma before this"),
    ("A-101, 650 sq ft, 700 sq ft", "[700 sq ft] This line has already"),
    ("A-101, 650 sq ft, no parking, 1 parking", "[1 parking] This line has already"),
    ("A-101, 650 sq ft, 1st floor, floor 2", "[floor 2] This line has already"),
    ("101, wing A, wing B, 650 sq ft", "[wing B] This line has already"),
    ("A-101\tShah\t650, 1 parking\t2", "[2] This line has already"),
    ("101, wing, 650 sq ft", "[wing] Say which wing"),
    ("A-10001, 650 sq ft", "[A-10001] Flat A-10001 needs a comma and then a floor"),
    ("A-101, 1,00,000.01 sq ft", "[1,00,000.01] An area or a count"),
    ("A-101, 0 sq ft", "[0 sq ft] A flat's area"),
    ("A-101, -650 sq ft", "[-] Say what this is"),
    ("A-101, 9,99,999 sq ft", "[9,99,999] An area or a count"),
    ("A-101, 650 sq ft, wing B", "[A-101] A-101 can't be in wing B"),
  )
  expect read_back(line).starts_with(problem)
}

test "no line makes it panic" (start: Text, rest: Text) {
  expect read_back("{start}{each("", "A-101 ", "7, 650 sq ft, ")}{rest}") != ""
}

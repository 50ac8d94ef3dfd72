import ./fixtures { as_flag, listed, three_flats }
import ./flat { names_of }

fn meaning(line: Str, flats: Str = three_flats) -> Meaning {
  var marks = List<Mark>()
  read_account_line(line, names_of(listed(flats)), edit marks)
}

fn flag(line: Str) -> Text {
  _ = meaning(line) catch problem { return as_flag(line, problem) }

  "counted"
}

test "each kind of line is read, with or without a note" {
  (words, kind) = each(
    ("owes ₹5,000", Kind.arrears),
    ("owes ₹5,000 interest", Kind.old_interest),
    ("has ₹5,000 in advance", Kind.advance),
    ("paid ₹5,000", Kind.payment),
    ("CREDITED\t₹5,000", Kind.credit),
  )
  note = each(
    "",
    "cheque 104233",
    "12 Jan",
    "104233",
    "and ₹200",
    "interest",
    "Mr. Shah's ₹200, in advance.",
    "रोख",
  )
  line = if note == "" { "A-102 {words}" } else { "A-102 {words}, {note} " }
  expect meaning(line) == :posting(Posting { flat: "A-102", kind, amount: 5000, note })
}

test "an amount is written as it is in an expense" {
  cases: List<(Text, Amount)> = [
    ("Rs 1,500", 1500), ("Rs.1500/-", 1500), ("INR 1,12,340.5", 112_340.50), ("1,500/-", 1500),
    ("1500 rupees", 1500), ("₹4.5 lakh", 450_000), ("2 lakh rupees", 200_000), ("₹0", 0),
    ("₹100 crore", 1_000_000_000), ("₹0.01.", 0.01),
  ]
  for (written, amount) in cases {
    expect meaning("101 paid {written}", "101, 500 sq ft")
      == :posting(Posting { flat: "101", kind: :payment, amount })
  }
}

test "a flat's number is written as it is in the list" {
  (written, listed, flat) = each(
    ("a101", "A-101", "A-101"),
    ("A/101", "A-101", "A-101"),
    ("g1", "G1", "G1"),
    ("101a", "101A", "101A"),
    ("2-101", "101, wing 2", "2-101"),
    ("1A-101", "101, wing 1A", "1A-101"),
  )
  expect meaning("{written} owes ₹5", "{listed}, 500 sq ft")
    == :posting(Posting { flat, kind: :arrears, amount: 5 })
}

test meaning {
  "Interest 21% a year for 1 month"      => :terms(Terms { rate: 21, months: 1 })
  "interest 12.75 % a year for 3 months" => :terms(Terms { rate: 12.75, months: 3 })
  "Interest 0% a year for 1 month."      => :terms(Terms { rate: 0, months: 1 })
  "INTEREST 100% A YEAR FOR 12 MONTHS"   => :terms(Terms { rate: 100, months: 12 })
}

test "a line that can't be read is flagged where it goes wrong" {
  cases: List<(Text, Text)> = [
    ("C-101 paid ₹500", "[C-101] Flat C-101 isn't listed"),
    ("A-101/102 paid ₹500", "[A-101/102] Flat A-101-102 isn't listed"),
    ("Kulkarni paid ₹500", "[Kulkarni] Begin with a flat's number"),
    (".", "[.] Begin with a flat's number"),
    ("A-101 and A-102 paid ₹500", "[and] After one flat's number"),
    ("A-101,A-102 paid ₹500", "[,] After one flat's number"),
    ("A-101 ₹500", "[₹] After one flat's number"),
    ("A-101 has paid ₹500", "[paid] Give the amount"),
    ("A-101 paid", "[paid] Give the amount"),
    ("A-101 paid 500", "[500] Give the amount"),
    ("A-101 paid 5 lakh", "[5] Give the amount"),
    ("A-101 paid INR48,500", "[INR48] Give the amount"),
    ("A-101 paid -₹500", "[-] An amount can't be less than zero"),
    ("A-101 paid ₹−500", "[−] An amount can't be less than zero"),
    ("A-101 paid ₹–500", "[–] An amount can't be less than zero"),
    ("A-101 paid ₹—500", "[₹] Give the amount"),
    ("A-101 paid ₹1,00,00,00,000.01", "[₹1,00,00,00,000.01] An amount can't be more than"),
    ("A-101 paid ₹150,104233", "[150,104233] Check the commas"),
    ("A-101 paid ₹1.500", "[1.500] 1.500 can't be read"),
    ("A-101 paid ₹1, 500", "[₹1, 500] Take out the space"),
    ("A-101 owes ₹1, 12,340.50 interest", "[₹1, 12,340.50] Take out the space"),
    ("A-101 paid ₹500 and ₹200", "[and] A line has just one amount"),
    ("A-101 paid ₹500 interest", "[interest] A line has just one amount"),
    ("A-101 owes ₹500 in advance", "[in] A line has just one amount"),
    ("A-101 has ₹500", "[500] Put “in advance”"),
    ("Interest 21%", "[%] Write the interest like"),
    ("Interest -1% a year for 1 month", "[-] Write the interest like"),
    ("Interest 2% a month for 1 month", "[%] Write the interest like"),
    ("Interest 21% a year for 1 year", "[year] Write the interest like"),
    ("Interest 21% a year for 1 month, except A-101", "[,] Write the interest like"),
    ("Interest 101% a year for 1 month", "[101] The rate can't be over 100%"),
    ("Interest 100.01% a year for 1 month", "[100.01] The rate can't be over 100%"),
    ("Interest 21.125% a year for 1 month", "[21.125] 21.125 can't be read"),
    ("Interest 21% a year for 0 months", "[0] Interest is for 1 to 12"),
    ("Interest 21% a year for 1.5 months", "[1.5] Interest is for 1 to 12"),
    ("Interest 21% a year for 13 months", "[13] Interest is for 1 to 12"),
  ]
  for (line, start) in cases { expect flag(line).first_bytes(start.size) == start }
}

const vocabulary = """
  A-101 A-102 C-1 owes has paid credited interest in advance ₹ Rs 500 1 0.5 . lakh rupees /- , - / %
  a year for month रोख 99999999999999999999
  """

test "no jumble of these words makes it panic, or point outside the line" (picks: List<u8>) {
  words = vocabulary.words().list()
  start =
    each("x", "A-101 ", "A-101 paid ", "A-101 owes ₹5", "Interest ", "Interest 5% a year for ")
  line = start + picks.map(pick => Text(words[Int(pick) % words.size])).join(each(" ", ""))
  expect not flag(line).starts_with("[]")
}

import ./fixtures { amount_in, charges, flag, read_expense, three_flats }
import ./money { Amount, Rupees }

test "a line that's only named as a payment, a credit or arrears is pointed to Accounts" {
  cases: List<(Text, Text)> = [
    ("Refund ₹500 to B-101", "Refund"),
    ("Payment received ₹5,000 from A-101", "Payment received"),
    ("ARREARS ₹5,000 for A-101", "ARREARS"),
    ("Discounts ₹100 per flat", "Discounts"),
    ("Arrear: ₹5,000 for A-101", "Arrear"),
    ("Advances paid ₹100 each", "Advances paid"),
    ("Credit/refund ₹500 to B-101", "Credit/refund"),
    ("Payment (advance) ₹500 from A-101", "Payment (advance)"),
    ("Payment of Rs 500 from A-101", "Payment"),
    ("₹300 for credits shared equally", "credits"),
    // These have other problems too.
    ("Refund ₹500", "Refund"),
    ("Refund -₹500 to B-101", "Refund"),
    ("Paid ₹5,00 by C-101", "Paid"),
  ]
  for (line, name) in cases {
    start = "[{name}] Payments, credits and arrears go in Accounts"
    expect flag(line, three_flats).first_bytes(start.size) == start
  }
}

test "a name that has any word besides those for payments and credits is billed" {
  expect charges("Payment to plumber ₹900 shared equally", three_flats).values() == [300, 300, 300]
  for name in ["Late payment fee", "Arrears 2026", "Cheque received", "Refund of deposit", "?"] {
    expect charges("{name} ₹100 for A-101", three_flats).map((flat, charge) => "{flat} {charge}")
      == ["A-101 100.00"]
  }

  expect charges("Refundable advance ₹100 for A-101", three_flats).values() == [100]
}

test "a name that points to some flats is never billed to everyone unasked" {
  var titles: List<Text> = ["Top floor leak", "Upper floors", "Rented flats", "Both wings"]
  titles.push("Guards except Sundays")
  for number in ["B-101", "b101", "B/101"] {
    titles.extend(["Fine for {number}", "{number}'s leak", "{number}’s leak", "Leak in ‘{number}’"])
  }

  how = each("shared equally", "by area", "per flat", "each", "each flat", "each household")
  for title in titles {
    expect read_expense("{title} ₹500 {how}").contains("The name points to some of the flats")
    expect read_expense("{title} ₹500 shared among all flats")
      == "{title}|500.00 shared flat|all flats"
  }

  for word in ["except", "excluding", "other than", "but not"] {
    expect read_expense("Paint {word} rented ₹500 {how}").contains(move_exception)
  }
}

test "a name points to some flats by “shops”, “floor” or a wing, but not by “shop” or “flat”" {
  for name in ["Shop signs", "Flat painting", "Tower B lift"] {
    expect charges("{name} ₹2,700 shared equally").values() == List.filled(27, Rupees(100))
  }

  for name in ["Signs for shops", "Floor polish"] {
    expect flag("{name} ₹2,700 shared equally").contains("] The name points to some of the flats")
  }

  expect flag("WingB lift ₹2,700 shared equally").contains("] The name mentions a wing")
}

test "one flat's fee, or the rented flats', isn't put on every bill" {
  line = each("Late fee for B202 ₹100 each", "Non-occupancy for rented flats ₹200 each flat")
  expect flag(line).contains("] The name points to some of the flats")
}

test "an expense that's named after a wing is flagged until it says which wing pays" {
  (name, who) = each(
    ("Lift repairs for wing B", "among flats above the ground floor"),
    ("Wing B lift repairs", "except the ground floor"),
    ("B wing lift", "above the ground floor"),
  )
  expect flag("{name} ₹48,500 shared equally {who}")
    .starts_with("[{who.trim_prefix("among ")}] The name mentions a wing, so say which wing pays")
}

test "a wing's expense can be billed to that wing, or to all flats" {
  lift = charges("Wing B lift repairs ₹48,500 shared equally among wing B above the ground floor")
  expect lift.size == 12 and not lift.has("A-101")
  expect lift.get("B-101") == 4041.67 and lift.get("B-403") == 4041.66

  terrace = charges("Wing B terrace ₹27,000 shared equally among all flats")
  expect terrace.size == 27 and terrace.all((_, amount) => amount == 1000)
}

// Words for who pays, and whether they ask for A-101 outright.
const asks_for_a101: List<(Text, Bool)> = [
  ("", false),
  ("above the ground floor", false),
  ("for all flats on floor 1", false),
  ("for flats over 500 sq ft", false),
  ("for flats with parking", false),
  ("for shops plus the first floor", false),
  ("except B-101", false),
  ("for all flats except shops", false),
  ("for everyone other than wing B", false),
  ("for floor 1 of wing B", false),
  ("for all flats", true),
  ("for everyone", true),
  ("for all the members", true),
  ("for wings A and B except shops", true),
  ("for floor 1 of A wing", true),
  ("for shops plus A-101", true),
]

test "however wing B's expense is put, a flat in wing A pays only if it's asked for outright" {
  name = each(
    "Wing B lift",
    "Lift for wing b",
    "Lift (B-Wing)",
    "WingB lift",
    "B wing’s lift",
    "‘Wing B’ lift",
    "Lifts of B and C wings",
  )
  for (who, is_asked) in asks_for_a101 {
    lines: List<Text> = [
      "{name} ₹900 shared equally {who}",
      "{name} ₹900 shared {who} by area",
      "{name} ₹900 per flat {who}",
      "{name} shared by taps {who}: ₹900",
      "₹900 for {name} shared equally {who}",
    ]
    for line in lines {
      expect (line, charges(line).has("A-101")) == (line, is_asked)
    }
  }

  for rate in ["each", "each flat", "each flat only", "for every flat", "per rented flat"] {
    expect charges("{name} ₹900 {rate}").is_empty()
  }
}

test "a word that only has “wing” in it doesn't mention a wing" {
  title = each("Swing repairs", "Lawn mowing", "Winged termites")
  expect read_expense("{title} ₹10 shared equally above the ground floor")
    == "{title}|10.00 shared flat|flats above the ground floor"
}

const move_exception = "Put the exception after who pays"

test "the ground floor doesn't pay for “Lift (except ground floor)”" {
  expect flag("Lift (except ground floor) ₹12,000 shared equally among wing B")
    .contains(move_exception)
  expect flag("Water (excluding shops) ₹2,500 shared equally among all flats")
    .contains(move_exception)

  lift = charges(
    "Lift (except ground floor) ₹12,000 shared equally among wing B except the ground floor"
  )
  expect lift.values() == List.filled(12, Rupees(1000)) and not lift.has("B-001")
  expect charges("Security (excluding GST) ₹54,000 shared equally").values()
    == List.filled(27, Rupees(2000))
}

test "an exception in a name is flagged even if it may describe the work" {
  expect read_expense("Painting except the ground floor ₹900 shared equally among all flats")
    == "[Painting except the ground floor] An exception in the name lets no flat off. Put the exception after who pays, as in “among all flats except shops”, or reword the name."
}

const some_flats: List<Text> = [
  "ground floor", "the upper Floors", "1st-floor", "floor-1", "Floor1", "wing A", "A-wing", "WingA",
  "two wings", "one flat", "vacant flats", "Flat101", "A-101", "a101", "A/101's", "A-101/A-102",
  "shop", "the SHOPS", "shops/offices", "rented", "parking", "taps", "GST and shops",
]

test "a name that lets some flats off is billed only if its rule has an exception too" {
  set_time_limit(120s)
  word = each("except", "Except for", "EXCLUDING", "other than", "but not", "other-than")
  for flats in some_flats {
    for name in ["Lift ({word} {flats})", "Lift, {word}: {flats}", "Lift-{word} {flats}"] {
      lines: List<Text> = [
        "{name} ₹900 shared equally",
        "{name} ₹900 each flat",
        "{name} ₹900 per flat for wing B",
        "{name} shared by area among all flats: ₹900",
        "₹900 for {name} shared among wing B above the ground floor",
      ]
      expect lines.filter(line => not read_expense(line).contains(move_exception)) == []
      expect amount_in("{name} ₹900 shared among wing B but not B-001") == Amount.of(900)
    }
  }
}

test "a name whose exception isn't of flats is billed" {
  name = each(
    "Security (excluding GST)",
    "Repairs other than flooring",
    "Garden but not the swings",
    "Shop signs, excluding fitting",
    "Ground floor paint except doors",
    "Exceptional floor repairs",
    "Leaks (except C-909)",
    "Lights other than offices",
  )
  expect read_expense("{name} ₹900 shared among all flats") == "{name}|900.00 shared flat|all flats"
}

const move_rate = "Put “per …” after the amount"

test "a rate that's in the name is told to go after the amount" {
  expect flag(each("Maintenance per sq ft ₹3.50", "Paint per flat: ₹500")).contains(move_rate)
  expect charges("Maintenance ₹3.50 per sq ft").get("A-101") == 2275
  expect flag("Paint ₹500").contains("] Say how it's shared")
}

test "a line with no way of sharing is told to move “per” just if its name has that word" {
  (name, has_per) = each(
    ("Fund per sq. ft.", true),
    ("Per flat fee", true),
    ("Water (PER tap)", true),
    ("Paint per-flat", true),
    ("Paint-per flat", true),
    ("Paper", false),
    ("Copper pipes, permit", false),
  )
  lines: List<Text> = [
    "{name} ₹500",
    "{name}: Rs 500/-",
    "₹500 for {name}",
    "{name} ₹500 charged to rented flats",
    "{name} ₹500 monthly",
  ]
  for line in lines {
    problem = read_expense(line)
    expect (problem.contains(move_rate), problem.contains("Say how it's shared"))
      == (has_per, not has_per)
  }

  expect amount_in("{name} ₹500 {each("per flat", "shared equally")}") == Amount.of(500)
}

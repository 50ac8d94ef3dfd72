import ./fixtures { amount_in, charges, flag, read_expense, small_building }
import ./money { Rupees, with_indian_commas }

test "one expense can be put in many ways" {
  line = each(
    "Lift repairs ₹48,500 shared equally among wing B above the ground floor",
    "Lift repairs of Rs. 48,500/- to be split between B wing flats above ground floor.",
    "Lift repairs 48500/- shared equally by wing B above the ground floor",
    "Lift repairs shared equally among wing B above the ground floor: ₹48,500",
    "Lift repairs (₹48,500) equally shared among wing B (above the ground floor)",
    "₹48,500 for Lift repairs, shared by wing B above the ground floor equally",
  )
  expect read_expense(line)
    == "Lift repairs|48500.00 shared flat|flats in wing B above the ground floor"
}

test "a total can be shared by area, or by anything that flats are listed with" {
  expect read_expense("Tax ₹1.25 lakh shared by area") == "Tax|125000.00 shared sq ft|all flats"
  expect read_expense("Tax Rs 2 crore shared among wing A in proportion to carpet area")
    == "Tax|20000000.00 shared sq ft|flats in wing A"
  expect read_expense("Water ₹900 divided by the number of taps, except wing A")
    == "Water|900.00 shared tap|all flats, except flats in wing A"
}

test "a rate is for each flat, square foot or feature" {
  expect read_expense(each("Fund ₹0.75 per sq. ft.", "Fund ₹0.75/sqft"))
    == "Fund|0.75 rate sq ft|all flats"
  expect read_expense("Parking at ₹300 per parking slot")
    == "Parking|300.00 rate parking space|all flats"
  expect read_expense(
    "Fee ₹250 {each("per flat for rented flats", "each from rented flats", "per rented flat")}"
  ) == "Fee|250.00 rate flat|flats listed with “rented”"
}

test "“by parking flats” says who pays, and not how they're measured" {
  expect read_expense("Gate ₹900 shared by parking flats")
    == "Gate|900.00 shared flat|flats listed with “parking”"
}

test "each word for how it's shared, or for among whom, means the same" {
  link = each("by", "according to", "in proportion to", "as per")
  for area in ["area", "their carpet area", "floor area", "size", "sft", "sq feet"] {
    expect read_expense("Tax ₹9 shared {link} {area}") == "Tax|9.00 shared sq ft|all flats"
  }

  for word in ["among", "amongst", "between", "across", "for", "from", "to", "charged to"] {
    expect read_expense("Tax ₹9 shared {word} wing B {link} area")
      == "Tax|9.00 shared sq ft|flats in wing B"
  }
}

test "a flagged rate's amount isn't shown as the expense's total" {
  (how, total) = each(("shared equally", Amount.of(500)), ("per flat", none))
  var gist = Gist {}
  expect read_sentence("Gate ₹500 {how} for wing C", small_building, edit gist) fails Problem { .. }
  expect gist.total == total
}

test "nor is a cap that's out of place, or the rate before it" {
  var gist = Gist {}
  line = "Fund {each("2", "₹2")} per sq ft, max ₹1,500 per flat"
  expect read_sentence(line, small_building, edit gist) fails Problem { .. }
  expect gist.total == none
}

test "one flat can be charged by name" {
  expect read_expense("Late fee ₹100 charged to B-101")
    == "Late fee|100.00 shared flat|flats numbered B-101"
}

test "a name may have numbers, and the sentence's own words" {
  title = each(
    "Split AC for lift 2",
    "Diwali (2026)",
    "Diwali 2026",
    "Legal costs",
    "Painting as per AGM",
    "पाणी बिल",
  )
  expect read_expense("{title} ₹10 shared equally") == "{title}|10.00 shared flat|all flats"
}

test "a sentence that's in doubt is refused, and the place is pointed out" {
  (line, problem) = each(
    ("Lift repairs", "[repairs] Give the amount"),
    ("Lift 48 500 shared equally", "[shared] Give the amount"),
    ("Lift 48 500/- shared equally", "[shared] Give the amount"),
    ("Refund -500 shared equally", "[shared] Give the amount"),
    ("Lift ₹48 500 shared equally", "[500] Say how it's shared"),
    ("Lift ₹500 + ₹90 shared equally", "[+] Say how it's shared"),
    ("Lift ₹500 shared equally among", "[among] Say which flats"),
    ("Lift ₹500 shared equally among wing B by area", "[by] The sentence should end"),
    ("Lift shared equally: ₹500 except shops", "[except] Put the amount after the name"),
    ("Lift except A-101 ₹500 shared equally", "[Lift except A-101] An exception in the name"),
    ("Lift ₹500 per month", "[month] “month” isn't understood here"),
    ("Fee ₹250 charged to rented flats", "[charged] Say how it's shared"),
    ("Wing B lift ₹500 shared equally", "[equally] The name points to some of the flats"),
    ("Paint for shops ₹500 shared equally", "[equally] The name points to some of the flats"),
    ("₹500 shared equally", "[shared] Begin with what the expense is for"),
    ("Rebate -₹500 shared equally", "[500] An expense can't be less than zero"),
    ("Tower ₹101 crore shared equally", "[₹101 crore] An expense can't be more"),
    ("Tower ₹9999999999999999 crore shared", "[₹9999999999999999 crore] An expense can't be more"),
  )
  expect read_expense(line).starts_with(problem)
}

test "a line that has two faults gets the flag of just one" {
  (line, message) = each(
    ("Lift shared equally among wing C", "Give the amount"),
    ("Lift ₹900 shared equally among wing C, at most 500 a flat", "No flat is in wing C."),
    ("Lift ₹900 shared equally among wing C shops and flats", "No flat is in wing C."),
    ("Lift ₹900 shared equally among wing C, max ₹500 a flat", "A cap comes last"),
    ("Lift shared equally among wing A, at most 500 a flat", "Give the cap with ₹ or Rs before it"),
    ("Lift ₹900 shared equally among all 4 floors of wing C", "This number may be a count."),
    (
      "Wing B lift (except shops) ₹900 shared equally above the ground floor",
      "An exception in the name lets no flat off.",
    ),
  )
  expect flag(line).contains("] {message}")
}

test "a sentence with no amount still says who would pay" {
  var gist = Gist {}
  expect read_sentence(
    "lift repairs shared equally among wing B",
    small_building,
    edit gist,
  ) fails Problem { .. }
  expect gist.payers?.describe() == "flats in wing B"
}

test "an amount that's stuck to a word isn't billed by its last digits" {
  line = each(
    "Lift repairs-48,500 shared equally",
    "Lift repairs-48,500/- shared equally",
    "Lift INR48,500 shared equally",
    "Lift INR48,500/- shared equally",
    "Sinking fund Re0.75 per sq ft",
  )
  expect flag(line).contains("] Give the amount")
}

const plain_leads: List<Text> = [" ", ": ", " - "]
const marked_leads: List<Text> = [" ₹", "-₹", " Rs", " Rs.", " Rs. ", " INR "]
const odd_leads: List<Text> = ["", "-", "/", ".", "-Rs", " INR", " Re", " Re.", " ₨", " रु", " Q1 "]

test "whatever leads up to an amount, all of it is billed or none" (amount: Amount) {
  set_time_limit(120s)
  for digits in [amount.text(), amount.text().without_trailing_zeros()] {
    for figures in [digits, with_indian_commas(digits), digits.with_commas()] {
      for lead in plain_leads + marked_leads + odd_leads {
        for mark in ["", "/-"] {
          line = "Lift{lead}{figures}{mark} shared equally"
          is_clear = marked_leads.has(lead) or (plain_leads.has(lead) and mark != "")
          if is_clear or amount_in(line) is not none {
            expect (line, amount_in(line)) == (line, some(amount))
          }
        }
      }
    }
  }
}

test "a list of payers that begins with shops isn't billed to the shops alone" {
  expect flag("Gate ₹900 shared by shops, the ground floor and wing B")
    .starts_with("[by shops,] Write “among”")
}

test "payers who are listed after “by” pay as they would after “among”, or it's flagged" {
  first = each("shops", "rented", "rented flat", "rented households", "parking members", "wing B")
  rest = each("", " and wing A", " plus wing A", ", wing A and B-101", ", except wing A")
  billed = charges("Gate ₹900 shared by {first}{rest}")
  if rest == "" or not billed.is_empty() {
    expect billed == charges("Gate ₹900 shared among {first}{rest}")
  }
}

test "a sentence that only looks as if it's in doubt is billed" {
  expect read_expense("Paint (excluding GST) ₹500 shared equally")
    .ends_with("shared flat|all flats")
  expect read_expense("Fee ₹100 per rented flat B-101").starts_with("Fee|100.00 rate flat|")
  expect read_expense("Fee ₹100 each from the first floor {each("flats", "only")}")
    == "Fee|100.00 rate flat|flats on the 1st floor"
}

test "a year, a flat's number or bare figures aren't billed as the amount" {
  line = each(
    "Water bill January 2027 shared by area",
    "Leak in flat 101 shared equally",
    "Security 54,000 shared equally",
    "Painting 2.7 lakh shared equally",
    "Parking 400 per parking space",
  )
  expect flag(line).contains("₹ or Rs")
}

test "an amount that's only marked after it has to be followed by how it's shared" {
  expect charges("Lift ₹500 for A-101").map((flat, paid) => "{flat} {paid}") == ["A-101 500.00"]
  expect flag("Lift 500/- for A-101").contains("] Give the amount")
}

const not_before: List<Text> = [
  "", "January ", "for flat ", "no. ", "@ ", "(", "$", "Rupees ", "hrs ",
]

const not_after: List<Text> = ["", ",", ")", "/", "-", " only", " paise", " Rs", "₹"]

test "a number is billed just if it's marked as rupees" (number: u16) {
  set_time_limit(120s)
  hows: List<Text> = [" shared equally", " split by area", " per flat", " each", " for every tap"]
  for how in hows {
    for (scale, times) in [("", 1), (" lakh", 100_000)] {
      figures = "{number % 1000}{scale}"
      meant = Amount.of(Rupees.units(Int(number % 1000) * times * 100))
      for marked in [
        "₹{figures}",
        "rs.{figures}",
        "INR {figures}",
        "{figures}/-",
        "{figures} Rupees",
      ] {
        expect (marked, amount_in("Water {marked}{how}")) == (marked, meant)
      }

      unmarked = not_before.map(before => "Water {before}{figures}{how}")
        + not_after.map(after => "Water {figures}{after}{how}")
        + ["{figures} for water{how}", "Water{how}: {figures}"]
      expect unmarked.filter(line => not read_expense(line).contains("₹ or Rs")) == []
    }
  }
}

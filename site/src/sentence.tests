import ./fixtures { flag, read_expense, small_building }

test "one expense can be put in many ways" {
  line = each(
    "Lift repairs ₹48,500 shared equally among wing B above the ground floor",
    "Lift repairs of Rs. 48,500/- to be split between B wing flats above ground floor.",
    "Lift repairs 48500/- shared equally by wing B above the ground floor",
    "Lift repairs shared equally among wing B above the ground floor: ₹48,500",
    "Lift repairs (₹48,500) equally shared among wing B (above the ground floor)",
    "₹48,500 for Lift repairs, shared by wing B above the ground floor equally",
  )
  expect read_expense(line)
    == "Lift repairs|48500.00 shared flat|flats in wing B above the ground floor"
}

test "a flagged rate's amount isn't shown as the expense's total" {
  (how, total) = each(("shared equally", Amount.of(500)), ("per flat", none))
  var gist = Gist {}, marks = List<Mark>()
  expect read_sentence(
    "Gate ₹500 {how} for wing C",
    small_building,
    edit gist,
    edit marks,
  ) fails Problem { .. }
  expect gist.total == total
}

test "a cap that's out of place isn't shown as the expense's total, and nor is the rate before it" {
  var gist = Gist {}, marks = List<Mark>()
  line = "Fund {each("2", "₹2")} per sq ft, max ₹1,500 per flat"
  expect read_sentence(line, small_building, edit gist, edit marks) fails Problem { .. }
  expect gist.total == none
}

test "one flat can be charged by name" {
  expect read_expense("Late fee ₹100 charged to B-101")
    == "Late fee|100.00 shared flat|flats numbered B-101"
}

test "a name may have numbers, and the sentence's own words" {
  title = each(
    "Split AC for lift 2",
    "Diwali (2026)",
    "Diwali 2026",
    "Legal costs",
    "Painting as per AGM",
    "पाणी बिल",
  )
  expect read_expense("{title} ₹10 shared equally") == "{title}|10.00 shared flat|all flats"
}

test "a sentence that's in doubt is refused, and the place is pointed out" {
  (line, problem) = each(
    ("Lift repairs", "[repairs] Give the amount"),
    ("Lift 48 500 shared equally", "[shared] Give the amount"),
    ("Lift 48 500/- shared equally", "[shared] Give the amount"),
    ("Refund -500 shared equally", "[shared] Give the amount"),
    ("Lift ₹48 500 shared equally", "[500] Say how it's shared"),
    ("Lift ₹500 + ₹90 shared equally", "[+] Say how it's shared"),
    ("Lift ₹500 shared equally among", "[among] Say which flats"),
    ("Lift ₹500 shared equally among wing B by area", "[by] The sentence should end"),
    ("Lift shared equally: ₹500 except shops", "[except] Put the amount after the name"),
    ("Lift except A-101 ₹500 shared equally", "[Lift except A-101] An exception in the name"),
    ("Lift ₹500 per month", "[month] “month” isn't understood here"),
    ("Fee ₹250 charged to rented flats", "[charged] Say how it's shared"),
    ("Wing B lift ₹500 shared equally", "[equally] The name points to some of the flats"),
    ("Paint for shops ₹500 shared equally", "[equally] The name points to some of the flats"),
    ("₹500 shared equally", "[shared] Begin with what the expense is for"),
    ("Rebate -₹500 shared equally", "[500] An expense can't be less than zero"),
    ("Tower ₹101 crore shared equally", "[₹101 crore] An expense can't be more"),
    ("Tower ₹9999999999999999 crore shared", "[₹9999999999999999 crore] An expense can't be more"),
  )
  expect read_expense(line).starts_with(problem)
}

test "a line that has two faults gets the flag of just one" {
  (line, message) = each(
    ("Lift shared equally among wing C", "Give the amount"),
    ("Lift ₹900 shared equally among wing C, at most 500 a flat", "No flat is in wing C."),
    ("Lift ₹900 shared equally among wing C shops and flats", "No flat is in wing C."),
    ("Lift ₹900 shared equally among wing C, max ₹500 a flat", "A cap comes last"),
    ("Lift shared equally among wing A, at most 500 a flat", "Give the cap with ₹ or Rs before it"),
    ("Lift ₹900 shared equally among all 4 floors of wing C", "This number may be a count."),
    (
      "Wing B lift (except shops) ₹900 shared equally above the ground floor",
      "An exception in the name lets no flat off.",
    ),
  )
  expect flag(line).contains("] {message}")
}

test "a sentence with no amount still says who would pay" {
  var gist = Gist {}, marks = List<Mark>()
  expect read_sentence(
    "lift repairs shared equally among wing B",
    small_building,
    edit gist,
    edit marks,
  ) fails Problem { .. }
  expect gist.payers?.describe() == "flats in wing B"
}

test "a sentence that only looks as if it's in doubt is billed" {
  expect read_expense("Paint (excluding GST) ₹500 shared equally")
    .ends_with("shared flat|all flats")
  expect read_expense("Fee ₹100 per rented flat B-101").starts_with("Fee|100.00 rate flat|")
  expect read_expense("Fee ₹100 each from the first floor {each("flats", "only")}")
    == "Fee|100.00 rate flat|flats on the 1st floor"
}

import ./fixtures { amount_in, charges, flag, read_expense }
import ./money { Rupees, with_indian_commas }

test "a year, a flat's number or bare figures aren't billed as the amount" {
  line = each(
    "Water bill January 2027 shared by area",
    "Leak in flat 101 shared equally",
    "Security 54,000 shared equally",
    "Painting 2.7 lakh shared equally",
    "Parking 400 per parking space",
  )
  expect flag(line).contains("₹ or Rs")
}

test "an amount that's only marked after it has to be followed by how it's shared" {
  expect charges("Lift ₹500 for A-101").map((flat, paid) => "{flat} {paid}") == ["A-101 500.00"]
  expect flag("Lift 500/- for A-101").contains("] Give the amount")
}

const not_before: List<Text> = [
  "", "January ", "for flat ", "no. ", "@ ", "(", "$", "Rupees ", "hrs ",
]

const not_after: List<Text> = ["", ",", ")", "/", "-", " only", " paise", " Rs", "₹"]

test "a number is billed just if it's marked as rupees" (number: u16) {
  set_time_limit(120s)
  hows: List<Text> = [" shared equally", " split by area", " per flat", " each", " for every tap"]
  for how in hows {
    for (scale, times) in [("", 1), (" lakh", 100_000)] {
      figures = "{number % 1000}{scale}"
      meant = Amount.of(Rupees.units(Int(number % 1000) * times * 100))
      for marked in [
        "₹{figures}",
        "rs.{figures}",
        "INR {figures}",
        "{figures}/-",
        "{figures} Rupees",
      ] {
        expect (marked, amount_in("Water {marked}{how}")) == (marked, meant)
      }

      unmarked = not_before.map(before => "Water {before}{figures}{how}")
        + not_after.map(after => "Water {figures}{after}{how}")
        + ["{figures} for water{how}", "Water{how}: {figures}"]
      expect unmarked.filter(line => not read_expense(line).contains("₹ or Rs")) == []
    }
  }
}

test "an amount that's stuck to a word isn't billed by its last digits" {
  line = each(
    "Lift repairs-48,500 shared equally",
    "Lift repairs-48,500/- shared equally",
    "Lift INR48,500 shared equally",
    "Lift INR48,500/- shared equally",
    "Sinking fund Re0.75 per sq ft",
  )
  expect flag(line).contains("] Give the amount")
}

const plain_leads: List<Text> = [" ", ": ", " - "]
const marked_leads: List<Text> = [" ₹", "-₹", " Rs", " Rs.", " Rs. ", " INR "]
const odd_leads: List<Text> = ["", "-", "/", ".", "-Rs", " INR", " Re", " Re.", " ₨", " रु", " Q1 "]

test "whatever leads up to an amount, all of it is billed or none" (amount: Amount) {
  set_time_limit(120s)
  for digits in [amount.text(), amount.text().without_trailing_zeros()] {
    for figures in [digits, with_indian_commas(digits), digits.with_commas()] {
      for lead in plain_leads + marked_leads + odd_leads {
        for mark in ["", "/-"] {
          line = "Lift{lead}{figures}{mark} shared equally"
          is_clear = marked_leads.has(lead) or (plain_leads.has(lead) and mark != "")
          if is_clear or amount_in(line) is not none {
            expect (line, amount_in(line)) == (line, some(amount))
          }
        }
      }
    }
  }
}

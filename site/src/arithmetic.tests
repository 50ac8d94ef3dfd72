import ./fixtures { charges, flag }
import ./money { Rupees }

test "a percentage of the amount, or a multiple of it, is flagged" {
  (line, sum) = each(
    ("Non-occupancy 10% of ₹2,000 per rented flat", "10% of ₹2,000"),
    ("GST 18% on ₹54,000 shared equally", "18% on ₹54,000"),
    ("Tankers 3 x ₹1,800 shared equally", "3 x ₹1,800"),
    ("Interest 21% p.a. on arrears of ₹12,000 charged to B-202", "21% p.a. on arrears of ₹12,000"),
    ("Tankers 3x ₹1,800 shared equally", "3x ₹1,800"),
    ("Tankers 3 x (₹1,800) shared equally", "3 x (₹1,800"),
    ("Water tankers 3 @ ₹1,800 shared equally", "3 @ ₹1,800"),
  )
  expect flag(line).starts_with("[{sum}] Give the worked-out amount")
}

test "however a sum is written, it's not billed until it has been worked out" {
  (space, currency) = (each("", " ", "\u{a0}"), each("₹", "Rs ", "Rs.", "INR "))
  var sums = List<Text>()
  for count in [" 3", " 2.5", " 1,200", "-3", ": 2x12", " A-101 3"] {
    for sign in ["x", "X", "×", "*", "@"] { sums.push("{count}{space}{sign}{space}") }
  }

  for per_cent in ["%", "percent", "per cent", "Per-Cent"] {
    for link in ["of", "on", "a year ON the dues,"] { sums.push(" 18{space}{per_cent} {link} ") }
  }

  sums.push(" 18%{space}x{space}")
  for sum in sums {
    lines: List<Text> = [
      "Water{sum}{currency}1,800 shared equally",
      "Water{sum}{currency}1,800 per rented flat",
      "Water shared by area{sum}{currency}1,800",
    ]
    expect lines.filter(line => not flag(line).contains("Give the worked-out amount")) == []
  }
}

test "a name's other numbers and signs don't change what's billed" {
  (line, share) = each(
    ("Security with 18% GST ₹63,720 shared equally", Rupees(2360)),
    ("Audit fee for 2026 ₹13,500 shared equally", Rupees(500)),
  )
  expect charges(line).values() == List.filled(27, share)
  expect charges("Sinking fund @ ₹0.75 per sq ft").values().sum() == 13_920
}

test "a name that only looks like a sum is billed for the amount that's written" {
  name = each(
    "Tankers 3 x 900 =",
    "Tax on rent at 18%",
    "Security with 18 per cent GST",
    "Banner 6x4",
    "Lift 2 gearbox",
    "Form X",
    "Fund Q1 @",
    "Fine for B-202 @",
  )
  expect charges("{name} ₹2,700 shared among flats on floor 1 of wing A").values().sum() == 2700
}

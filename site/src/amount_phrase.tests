import ./fixtures { amount_in, charges, flag, read_expense }

test "an amount can be marked as rupees before it or after it" {
  (line, share) = each(
    ("Security Rs. 54000 shared equally", Rupees(2000)),
    ("Security INR 54000 shared equally", Rupees(2000)),
    ("Security 54000/- shared equally", Rupees(2000)),
    ("Security 54000 rupees shared equally", Rupees(2000)),
    ("Painting 2.7 lakh rupees shared equally", Rupees(10_000)),
    ("Diwali 2026 ₹27,000 shared equally", Rupees(1000)),
  )
  expect charges(line).values() == List.filled(27, share)
}

test "each word for a lakh or a crore multiplies by the right number" {
  (before, after) = each(("₹", ""), ("", " rupees"))
  for word in ["lakh", "Lakhs", "lac", "lacs"] {
    expect read_expense("Tax {before}2.5 {word}{after} shared equally")
      .starts_with("Tax|250000.00 ")
  }

  for word in ["crore", "crores", "Cr."] {
    expect read_expense("Tax {before}2.5 {word}{after} shared equally")
      .starts_with("Tax|25000000.00 ")
  }
}

test "a point that can't be the decimal point doesn't shrink the amount" {
  amount = each("₹48.500", "₹.500", "₹.50/-", ".....500", ".....500/-")
  expect flag("Lift repairs {amount} shared equally") != "billed"
}

test "a credit is never billed as a charge, wherever its minus sign is" {
  minus = each("-", "−", "–")
  lines: List<Text> = [
    "Rebate {minus}₹500 shared equally",
    "Rebate ₹{minus}500 shared equally",
    "Rebate {minus}500/- shared equally",
    "{minus}₹500 for refund shared equally",
    "Rebate shared equally: {minus}Rs 500",
    "Rebate ({minus}₹500) shared equally",
    "Rebate={minus}₹500 shared equally",
    "Rebate\u{a0}{minus}₹500 shared equally",
    "Rebate\u{202f}{minus}₹500 shared equally",
    "Rebate @{minus}₹500 per flat",
    "Rebate,{minus}₹500 shared equally",
  ]
  expect lines.filter(line => not read_expense(line).ends_with("can't be less than zero.")) == []
}

test "a dash that touches the amount is only punctuation if it's joined to the name" {
  var leads: List<Text> = ["\u{2009}", "\u{3000}", " \u{200e}", "“"]
  for byte in ' '..='~' { leads.push("{Char(byte)}") }

  dash = each("-", "–", "—", "\u{2010}", "\u{2011}", "-\u{200e}")
  for lead in leads {
    is_joined = lead[0] is 'a'..='z' | 'A'..='Z' | '0'..='9' | ':' | ')' | '.' | '-'
    line = "Lift{lead}{dash}₹500 shared equally"
    expect (line, amount_in(line)) == (line, if is_joined { Amount.of(500) } else { none })
  }
}

test "a dash between a name and its amount isn't a minus sign" {
  expect read_expense(
    "Lift{each(" - ", "-", ":-", ":- ", " – ", " (2026)-", " दुरुस्ती-")}₹500 shared equally"
  ).ends_with("|500.00 shared flat|all flats")
}

test "an en dash after “₹” is a minus sign, but an em dash is one only in a cap" {
  expect flag("Lift ₹–500 shared equally") == "[–] An expense can't be less than zero."
  expect flag("Lift ₹—500 shared equally").starts_with("[—] Give the amount")
  expect flag("Fund ₹2 per sq ft, at most ₹—500 a flat") == "[—] A cap can't be less than zero."
}

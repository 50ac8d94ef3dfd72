test "figures are grouped in thousands, lakhs and crores" {
  expect in_figures(0) == "₹0.00"
  expect in_figures(999.99) == "₹999.99"
  expect in_figures(1000) == "₹1,000.00"
  expect in_figures(99_999.05) == "₹99,999.05"
  expect in_figures(100_000) == "₹1,00,000.00"
  expect in_figures(12_345_678.90) == "₹1,23,45,678.90"
  expect in_figures(max_amount) == "₹1,00,00,00,000.00"
}

test "a total can be larger than any one expense" {
  expect in_figures(Rupees.units(Int.max_value())) == "₹92,23,37,20,36,85,47,758.07"
}

test "grouping changes no digit" (amount: Amount) {
  expect Rupees.read(in_figures(amount).replace("₹", "").replace(",", "")) == amount
}

test "amounts are spelled as on a cheque" {
  expect in_words(0) == "Rupees Zero Only"
  expect in_words(0.01) == "One Paisa Only"
  expect in_words(1) == "Rupee One Only"
  expect in_words(19.20) == "Rupees Nineteen and Twenty Paise Only"
  expect in_words(100_001) == "Rupees One Lakh One Only"
  expect in_words(111_213_014.15)
    == "Rupees Eleven Crore Twelve Lakh Thirteen Thousand Fourteen and Fifteen Paise Only"
  expect in_words(161_718_010.58)
    == "Rupees Sixteen Crore Seventeen Lakh Eighteen Thousand Ten and Fifty-Eight Paise Only"
  expect in_words(3_245_679.90)
    == "Rupees Thirty-Two Lakh Forty-Five Thousand Six Hundred Seventy-Nine and Ninety Paise Only"
  expect in_words(3_640_000_087) == "Rupees Three Hundred Sixty-Four Crore Eighty-Seven Only"
}

type UnderHundred = Int where 0 <= it <= 99

// "Twelve Hundred" would read back as the right amount too, so the proof doesn't cover this.
test "crores, lakhs, thousands and hundreds are each named once, in order" (count: UnderHundred) {
  groups: List<(Int, Int, Text)> = [
    (count, 10_000_000, " Crore"),
    (99 - count, 100_000, " Lakh"),
    (count, 1000, " Thousand"),
    (count % 10, 100, " Hundred"),
    (99 - count, 1, ""),
  ]
  for chosen in 1..32 {
    var rupees = 0, words = ""
    for at, (number, size, name) in groups {
      if ((chosen >> at) & 1) == 0 or number == 0 { continue }
      rupees += number * size
      words.add(" {spell_under_hundred(number)}{name}")
    }

    if rupees > 1 { expect in_words(Rupees(rupees)) == "Rupees{words} Only" }
  }
}

test "different amounts are never spelled alike" (first: Amount, second: Amount) {
  expect (in_words(first) == in_words(second)) == (first == second)
}

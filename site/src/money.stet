// Sums of money, and how they're written in India.

pub type Rupees = Decimal(2)

// No expense is over 100 crore, which keeps a rate times an area within an Int.
pub const max_amount: Rupees = 1_000_000_000

pub type Amount = Rupees where 0 <= it <= max_amount

// Puts a comma before the last three digits of a number's whole part, and then before every two.
pub fn with_indian_commas(number: Str) -> Text {
  (whole, fraction) = number.cut('.')
  var grouped = ""
  for at in 0..whole.size {
    remaining = whole.size - at
    if at > 0 and remaining >= 3 and remaining % 2 == 1 { grouped.push(',') }
    grouped.add(whole[at..at + 1])
  }

  if fraction is some(digits) { "{grouped}.{digits}" } else { grouped }
}

pub fn in_figures(amount: Rupees) -> Text {
  require amount >= 0

  "₹{with_indian_commas(amount.text())}"
}

// Spells out an amount, as on a cheque.
pub fn in_words(amount: Rupees) -> Text {
  require amount >= 0

  (rupees, paise) = (amount.units / 100, amount.units % 100)
  rupee_words = "{if rupees == 1 { "Rupee" } else { "Rupees" }} {spell(rupees)}"
  paise_words = "{spell(paise)} {if paise == 1 { "Paisa" } else { "Paise" }}"
  if paise == 0 { return "{rupee_words} Only" }
  if rupees == 0 { return "{paise_words} Only" }
  "{rupee_words} and {paise_words} Only"
}

const under_twenty: List<Text> = [
  "Zero", "One", "Two", "Three", "Four", "Five", "Six", "Seven", "Eight", "Nine", "Ten", "Eleven",
  "Twelve", "Thirteen", "Fourteen", "Fifteen", "Sixteen", "Seventeen", "Eighteen", "Nineteen",
]

const tens: List<Text> = [
  "Twenty", "Thirty", "Forty", "Fifty", "Sixty", "Seventy", "Eighty", "Ninety",
]

table Scale | size: Int  | word: Str {
  crore     | 10_000_000 | "Crore"
  lakh      | 100_000    | "Lakh"
  thousand  | 1000       | "Thousand"
  hundred   | 100        | "Hundred"
}

fn spell(number: Int) -> Text {
  if Scale.all.first_where(scale => number >= scale.size) is some(scale) {
    (head, rest) = ("{spell(number / scale.size)} {scale.word}", number % scale.size)
    return if rest == 0 { head } else { "{head} {spell(rest)}" }
  }

  if number < 20 { return under_twenty[number] }
  ten = tens[number / 10 - 2]
  if number % 10 == 0 { ten } else { "{ten}-{under_twenty[number % 10]}" }
}

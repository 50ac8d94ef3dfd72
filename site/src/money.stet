// Sums of money, and how they're written in India.
import ./cheque { adds_on, read_cheque, read_number, read_paise, read_rupees, read_under_hundred }

pub type Rupees = Decimal(2)

// No expense is over 100 crore, which keeps a rate times an area within an Int.
pub const max_amount: Rupees = 1_000_000_000

pub type Amount = Rupees where 0 <= it <= max_amount

// The text is these digits, with commas as its 4th, 7th, 10th… characters from the right and
// nowhere else, as in "1,23,45,678". It doesn't begin with one.
pub spec fn is_grouped(text: [u8], digits: [u8]) -> Bool {
  text.filter(byte => byte != ',') == digits
    and text.first() != ','
    and every at, byte in text { (byte == ',') == is_comma_place(text.size - at) }
}

spec fn is_comma_place(from_right: Int) -> Bool { from_right >= 4 and from_right % 3 == 1 }

// Groups a number's whole part, and leaves its fraction alone.
pub fn with_indian_commas(number: Str) -> Text {
  (whole, fraction) = number.cut('.')
  grouped = group_digits(whole)
  if fraction is some(digits) { "{grouped}.{digits}" } else { grouped }
}

// Puts a comma before the last three digits, and then before every two.
fn group_digits(digits: Str) -> Text {
  claim if not digits.has(',') { is_grouped(result, digits) }

  var grouped = ""
  for at in 0..digits.size {
    invariant if not digits.has(',') {
      grouped.bytes.filter(byte => byte != ',') == digits.bytes[..at]
        and (grouped.size == 0) == (at == 0)
        and grouped.bytes.first() != ','
        and every done, byte in grouped.bytes {
          (byte == ',') == is_comma_place(grouped.size - done + width_of_last(digits.size - at))
        }
    }

    remaining = digits.size - at
    if at > 0 and remaining >= 3 and remaining % 2 == 1 { grouped.push(',') }
    grouped.add(digits[at..at + 1])
  }

  grouped
}

// The characters that the last digits of a longer number take up, with the commas before them.
spec fn width_of_last(count: Int) -> Int { count + max(count - 1, 0) / 2 }

// The text is "₹", the whole rupees in Indian grouping, a point, and two digits of paise.
pub spec fn shows_amount(text: [u8], paise: Int) -> Bool {
  (start, point) = ("₹".size, text.size - 3)
  paise >= 0
    and start < point
    and text[..start] == "₹"
    and is_grouped(text[start..point], decimal(paise / 100))
    and text[point..] == "." + zero_padded(paise % 100, 2)
}

pub fn in_figures(amount: Rupees) -> Text {
  require amount >= 0
  claim shows_amount(result, amount.units)

  "₹{with_indian_commas(amount.text())}"
}

// Spells out an amount, as on a cheque.
pub fn in_words(amount: Rupees) -> Text {
  require amount >= 0
  claim read_cheque(result) == amount.units

  (rupees, paise) = (amount.units / 100, amount.units % 100)
  if paise == 0 { return beside(spell_rupees(rupees), "Only") }
  if rupees == 0 { return beside(spell_paise(paise), "Only") }
  beside(beside(spell_rupees(rupees), "and"), beside(spell_paise(paise), "Only"))
}

fn spell_rupees(rupees: Int) -> Text {
  require rupees >= 0
  claim read_rupees(result.parts(' ')) == rupees

  beside(if rupees == 1 { "Rupee" } else { "Rupees" }, spell(rupees))
}

fn spell_paise(paise: Int) -> Text {
  require 0 <= paise < 100
  claim read_paise(result.parts(' ')) == paise

  beside(spell_under_hundred(paise), if paise == 1 { "Paisa" } else { "Paise" })
}

const under_twenty: List<Text> = [
  "Zero", "One", "Two", "Three", "Four", "Five", "Six", "Seven", "Eight", "Nine", "Ten", "Eleven",
  "Twelve", "Thirteen", "Fourteen", "Fifteen", "Sixteen", "Seventeen", "Eighteen", "Nineteen",
]

const tens: List<Text> = [
  "Twenty", "Thirty", "Forty", "Fifty", "Sixty", "Seventy", "Eighty", "Ninety",
]

table Scale | size: Int  | word: Str {
  crore     | 10_000_000 | "Crore"
  lakh      | 100_000    | "Lakh"
  thousand  | 1000       | "Thousand"
  hundred   | 100        | "Hundred"
}

fn spell(number: Int) -> Text {
  require number >= 0
  claim read_number(result.parts(' ')) == number
  claim if number < 10_000_000 { not result.parts(' ').has("Crore") }
  claim if number < 100 { not result.has(' ') and read_under_hundred(result) == number }

  if Scale.all.first_where(scale => number >= scale.size) is some(scale) {
    (count, rest) = (spell(number / scale.size), number % scale.size)
    head = beside(count, scale.word)
    prove read_number(head.parts(' ')) == number - rest by { cases scale }
    if rest == 0 { return head }

    tail = spell(rest)
    proof adds_on(head.parts(' '), tail.parts(' '))
    return beside(head, tail)
  }

  spell_under_hundred(number)
}

fn spell_under_hundred(number: Int) -> Text {
  require 0 <= number < 100
  claim read_under_hundred(result) == number and not result.has(' ')

  if number < 20 { return under_twenty[number] }
  ten = tens[number / 10 - 2]
  if number % 10 == 0 { ten } else { "{ten}-{under_twenty[number % 10]}" }
}

fn beside(left: Str, right: Str) -> Text {
  claim result.parts(' ') == left.parts(' ') + right.parts(' ')

  "{left} {right}"
}

// Reads a sum of money, such as "₹48,500", "1,500/-" or "Rs 4.5 lakh", wherever it's written.
import unicode
import ./money { Amount, Rupees }
import ./reader { Problem, Reader }

// Either of these marks a number as rupees.
pub const currency = "₹|rs|inr"
pub const currency_after = "/ -|rupees"

const true_minus = "−"

// The signs that make an amount negative from just before its digits. An em dash does so only in a
// cap. Anywhere else, "₹—500" is flagged for having no amount.
const minus = "-|–|{true_minus}"
const minus_in_cap = "{minus}|—"

// The signs that can do so from the end of an expense's name, where they may only be punctuation.
const dashes: List<Text> = ["-", "–", "—", "\u{2010}", "\u{2011}"]

// What an amount is for.
pub table Purpose | subject: Str | minus_signs: Str {
  expense         | "An expense" | minus
  cap             | "A cap"      | minus_in_cap
  posting         | "An amount"  | minus
}

pub table ask_for_rupees(purpose: Purpose) -> Str {
  :expense => "Give the amount after the name, with ₹ or Rs before it, as in “Rs 12,500”."
  :cap     => "Give the cap with ₹ or Rs before it, as in “at most Rs 1,500 a flat”."
  :posting => "Give the amount here, with ₹ or Rs before it, as in “Rs 1,500”."
}

pub fn read_amount(edit reader: Reader, purpose: Purpose) -> Amount fails Problem {
  first = reader.at
  unmarked = reader.problem(ask_for_rupees(purpose))

  // A name can take in the sign of "-₹500". In a cap or a posting, that sign is the next token.
  is_negative = purpose == :expense and follows_minus(reader)
  has_currency = reader.accept(currency)
  if is_negative or reader.sees(purpose.minus_signs) {
    fail reader.problem("{purpose.subject} can't be less than zero.")
  }

  if not reader.is_at(:number) {
    fail match purpose {
      :expense => reader.problem(unmarked.message)
      :cap => reader.problem("A number is needed here.")
      :posting => unmarked
    }
  }

  hundredths = reader.hundredths()
  scale = read_lakh_or_crore(edit reader)
  is_marked = reader.accept(currency_after) or has_currency
  too_large = reader.problem_from(first, "{purpose.subject} can't be more than ₹100 crore.")
  paise = hundredths.checked_mul(scale) else fail too_large
  amount = Amount.of(Rupees.units(paise)) else fail too_large
  if not is_marked { fail unmarked }
  amount
}

pub type Figures = bare | rupees

// Steps over what may be an amount, however badly it's written, to tell whether it's meant as
// money. This is none if there's neither a number nor a "₹".
pub fn skim_amount(edit reader: Reader) -> Figures? {
  reader.accept(minus_in_cap)
  has_currency = reader.accept(currency)
  reader.accept(minus_in_cap)
  if reader.is_at(:number) { reader.at += 1 } else if not has_currency { return none }
  _ = read_lakh_or_crore(edit reader)
  if reader.accept(currency_after) or has_currency { :rupees } else { :bare }
}

fn read_lakh_or_crore(edit reader: Reader) -> Int {
  if reader.accept("lakh|lakhs|lac|lacs") { return 100_000 }
  if reader.accept("crore|crores|cr") { 10_000_000 } else { 1 }
}

// The dash in "Lift - ₹500", "Lift-₹500" or "Lift:-₹500" is only punctuation.
fn follows_minus(reader: Reader) -> Bool {
  (before, _) = unicode.split_suffix_where(reader.text_before(), unicode.is_default_ignorable)
  dash = dashes.first_where(dash => before.ends_with(dash)) else return before.ends_with(true_minus)
  last = before[..before.size - dash.size].chars.next_back() else return true
  not (unicode.is_letter(last)
    or unicode.mark_category(last) is not none
    or unicode.is_digit(last)
    or last is ':' | ')' | '.' | '-')
}

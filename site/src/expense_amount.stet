// Finds which of an expense's numbers is its amount. That's beside its name, or else at its end.
//
// An amount is put in `total` as soon as it's read, so that a line that's then flagged can show it.
import ./amount_phrase { currency, currency_after, read_amount, skim_amount }
import ./arithmetic { refuse_sum }
import ./method_phrase { is_at_verb }
import ./money { Amount }
import ./reader { Mark, Reader }
import ./words { links, per }

// An amount is marked as rupees, since a bare number may be a year or a flat. If the mark comes
// after it, the verb or the rate has to follow, and no other number can come before it.
pub fn is_at_amount(reader: Reader) -> Bool {
  if not reader.is_at(:number) { return reader.sees(currency) }
  if reader.tokens[..reader.at].any(token => token.kind == :number) { return false }
  if continues_figures(reader) { return false }
  var next = copy reader
  if skim_amount(edit next) != :rupees { return false }
  while next.accept(currency_after) or next.accept(",") {}

  is_at_verb(next) or (next.sees(per) and not next.sees("per cent")) or next.sees("each")
}

// "INR48,500" is cut after the word "INR48", so its 500 is only the end of a number.
fn continues_figures(reader: Reader) -> Bool {
  before = reader.text_before()
  (before.ends_with(",") or before.ends_with("."))
    and before.words().list().last()?.bytes.any(byte => byte.is_digit()) == true
}

pub fn take_amount(edit reader: Reader, edit total: Amount?, edit marks: List<Mark>) -> Amount? {
  if not is_at_amount(reader) { return none }
  first = reader.at
  amount = read_amount(edit reader, :expense)
  reader.mark(:amount, first, edit marks)
  total = amount
  refuse_sum(reader.line, reader.span_from(first))
  amount
}

// Reads the amount in "… among wing B: ₹48,500", and cuts it off the line.
pub fn take_amount_from_end(
  edit reader: Reader,
  edit total: Amount?,
  edit marks: List<Mark>,
) -> Amount? {
  var ahead = copy reader, end = reader.at
  while not ahead.sees(currency) {
    if ahead.is_done() { return none }
    if ahead.accept(links) { continue }
    ahead.at += 1
    end = ahead.at
  }

  amount = take_amount(edit ahead, edit total, edit marks)
  if not ahead.is_done() {
    fail ahead.problem("Put the amount after the name, or at the very end.")
  }

  reader.cut_off(end)
  amount
}

// Notices an amount that's only part of a sum, as in "10% of ₹2,000". The page doesn't do the sum.
import ./reader { Problem, Reader, Span }
import ./tokens { leading_letters, tokenize }

const percent = "%|percent|per cent|per-cent"
const times_signs: List<Text> = ["x", "×", "*", "@"]

pub fn refuse_sum(line: Str, amount: Span) fails Problem {
  before = line[..amount.start]
  start = find_percentage_of(before) else (find_multiplier(before) else return)
  fail Problem {
    message: "Give the worked-out amount in place of this sum, as in “GST ₹9,720”.",
    span: Span { start, end: amount.end },
  }
}

// These two take the line up to its amount, and return the byte at which the sum begins.
fn find_percentage_of(before: Str) -> Int? {
  var reader = Reader(before)
  while not reader.is_done() and not reader.sees(percent) { reader.at += 1 }

  if not reader.tokens[reader.at..].any(token => token.text is "of" | "on") { return none }
  reader.tokens[max(reader.at - 1, 0)].start
}

fn find_multiplier(before: Str) -> Int? {
  last = try tokenize(before).last_where(token => token.text != "(")
  sign = try times_signs.first_where(sign => last.text.ends_with(sign))

  // "3x" is one token, so the line is cut up again without its sign.
  count = try tokenize(before[..last.end - sign.size]).last()
  is_number = count.text[count.text.size - 1].is_digit() or (count.text == "%" and sign != "@")

  // "Q1" and "B-202" don't count anything, but the end of "2x12" or "Tankers-3" does.
  is_label = leading_letters(count.text).size is 1..=2 and leading_letters(count.text) != "x"
  if is_number and not is_label { count.start } else { none }
}

// Cuts a line into words, numbers and signs.
import unicode

pub type Kind = word | number | sign

// The text is in lower case, and `start` and `end` are byte offsets into the line.
pub data Token { kind: Kind, text: Text, start: Int, end: Int }

// The "b" of "b-202".
pub fn leading_letters(word: Str) -> Str {
  word[..(word.bytes.find_where(byte => byte is not 'a'..='z') else word.size)]
}

// Spaces and full stops are left out, so "Rs. 5 per sq. ft." reads as "rs 5 per sq ft".
pub fn tokenize(line: Str) -> List<Token> {
  var tokens = List<Token>(), start = 0
  while start < line.size {
    follows_word = tokens.last() is some(last) and last.kind == :word and last.end == start
    (kind, size) = scan(line[start..], follows_word)
    text = line[start..start + size].lower_ascii()
    if not (text is " " | "." | "\r") and gap_size(text) == 0 {
      tokens.push(Token { kind, text, start, end: start + size })
    }

    start += size
  }

  tokens
}

// Parts the words of "Lift-except" or "shops/offices", and leaves each where it was.
pub fn unjoined(words: Str) -> Text { words.replace("-", " ").replace("/", " ") }

// Apart from these and gaps, all that's outside ASCII is taken for letters, so that names can be in
// any script.
const wide_signs: List<Text> = ["₹", "–", "—", "−", "‘", "’", "“", "”"]

// The size of the wide space or the unseen mark that `text` starts with, if it has one. Text that's
// copied from a chat or a PDF often does.
fn gap_size(text: [u8]) -> Int {
  if text[0] < 128 { return 0 }
  first = text[..min(text.size, 4)].utf8_lossy().first_chars(1)
  is_gap = unicode.trim(first) == "" or first.chars.any(unicode.is_default_ignorable)
  if is_gap { first.size } else { 0 }
}

// Returns the kind and the size of the token that `text` starts with.
fn scan(text: Str, follows_word: Bool) -> (Kind, Int) {
  if wide_signs.first_where(sign => text.starts_with(sign)) is some(sign) {
    return (:sign, sign.size)
  }

  if gap_size(text) > 0 { return (:sign, gap_size(text)) }
  if is_letter(text[0]) { return (:word, word_size(text)) }

  // The point in "₹.75" has to stay with its digits, or they'd be read as 75 rupees.
  is_fraction = text[0] == '.' and not follows_word and has_digit_at(text, 1)
  if not (text[0].is_digit() or is_fraction) { return (:sign, 1) }

  // One letter after a number makes it a name, as in "101A".
  size = number_size(text)
  if word_size(text[size..]) == 1 { (:word, size + 1) } else { (:number, size) }
}

fn number_size(text: Str) -> Int {
  var size = 1
  while has_digit_at(text, size) or (has_digit_at(text, size + 1) and text[size] is ',' | '.') {
    size += 1
  }

  size
}

fn word_size(text: [u8]) -> Int {
  var size = 0
  while size < text.size and continues_word(text[..size], text[size..]) { size += 1 }

  size
}

// "A-101" and "two-wheeler" are one word each, while "Rs500" and "B-wing" are two.
fn continues_word(word: [u8], rest: [u8]) -> Bool {
  if is_between_times_and_currency(word, rest) { return false }
  if gap_size(rest) > 0 { return joins_letters(word, rest) }
  if is_letter(rest[0]) { return not wide_signs.any(sign => rest.starts_with(sign)) }
  if word.is_empty() or word.equals_no_case_ascii("rs") or word.equals_no_case_ascii("wing") {
    return false
  }

  if rest[0] is not ('-' | '/') { return rest[0].is_digit() }
  next = rest[1..min(rest.size, 6)].lower_ascii()
  if next.is_empty() or next.starts_with("wing") or next.starts_with("floor") { return false }
  next[0] is 'a'..='z' | '0'..='9'
}

// Marathi spells some words with an unseen joiner in them.
fn joins_letters(word: [u8], rest: [u8]) -> Bool {
  word.last() is some(128..=255) and (rest.starts_with("\u{200c}") or rest.starts_with("\u{200d}"))
}

// As in "3xRs500".
fn is_between_times_and_currency(word: [u8], rest: [u8]) -> Bool {
  if not (word.ends_with("x") or word.ends_with("X") or word.ends_with("×")) { return false }
  next = rest[..min(rest.size, 3)].lower_ascii()
  next.starts_with("rs") or next.starts_with("inr")
}

fn is_letter(byte: u8) -> Bool { byte >= 128 or byte is 'a'..='z' | 'A'..='Z' }

fn has_digit_at(text: Str, at: Int) -> Bool { at < text.size and text[at].is_digit() }

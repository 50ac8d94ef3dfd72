// Reads an amount in words, as a bank's clerk would. It's only for proofs, which check
// `money.in_words` against it, so it must never share that function's lists of words.

// The paise in "Rupees Two Lakh and Fifty Paise Only", "Rupee One Only" or "One Paisa Only".
pub spec fn read_cheque(text: [u8]) -> Int? {
  words = text.parts(' ')
  if words.last() != "Only" { return none }
  end = words.size - 1
  if read_rupees(words[..end]) is some(rupees) { return 100 * rupees }
  if end < 3 { return read_paise(words[..end]) }
  if words[end - 3] != "and" { return none }
  100 * (try read_rupees(words[..end - 3])) + (try read_paise(words[end - 2..end]))
}

pub spec fn read_paise(words: [[u8]]) -> Int? {
  if words.size != 2 or (words[1] != "Paisa" and words[1] != "Paise") { return none }
  read_under_hundred(words[0])
}

pub spec fn read_rupees(words: [[u8]]) -> Int? {
  if words.size < 2 or (words[0] != "Rupee" and words[0] != "Rupees") { return none }
  read_number(words[1..])
}

// "Crore" multiplies all that comes before it, and the other scales just the word before.
pub spec fn read_number(words: [[u8]]) -> Int? {
  last = words.last() else return 0
  before = words[..words.size - 1]
  if last == "Crore" { return (try read_number(before)) * 10_000_000 }
  if read_scale(last) is some(scale) {
    count = try read_under_hundred(try before.last())
    return (try read_number(words[..words.size - 2])) + count * scale
  }

  (try read_number(before)) + (try read_under_hundred(last))
}

spec fn read_scale(word: [u8]) -> Int? {
  match word {
    "Hundred" => 100
    "Thousand" => 1000
    "Lakh" => 100_000
    else => none
  }
}

// Reads "Twelve", "Forty" or "Forty-Two".
pub spec fn read_under_hundred(word: [u8]) -> Int? {
  match word.cut('-') {
    (tens, some(digit)) => (try read_tens(tens)) + (try read_digit(digit))
    else => read_digit(word) else read_teen(word) else read_tens(word)
  }
}

spec fn read_digit(word: [u8]) -> Int? {
  match word {
    "Zero" => 0
    "One" => 1
    "Two" => 2
    "Three" => 3
    "Four" => 4
    "Five" => 5
    "Six" => 6
    "Seven" => 7
    "Eight" => 8
    "Nine" => 9
    else => none
  }
}

spec fn read_teen(word: [u8]) -> Int? {
  match word {
    "Ten" => 10
    "Eleven" => 11
    "Twelve" => 12
    "Thirteen" => 13
    "Fourteen" => 14
    "Fifteen" => 15
    "Sixteen" => 16
    "Seventeen" => 17
    "Eighteen" => 18
    "Nineteen" => 19
    else => none
  }
}

spec fn read_tens(word: [u8]) -> Int? {
  match word {
    "Twenty" => 20
    "Thirty" => 30
    "Forty" => 40
    "Fifty" => 50
    "Sixty" => 60
    "Seventy" => 70
    "Eighty" => 80
    "Ninety" => 90
    else => none
  }
}

// Words that have no "Crore" just add to whatever comes before them.
pub proof fn adds_on(head: [[u8]], rest: [[u8]]) {
  claim if not rest.has("Crore")
      and read_number(head) is some(large)
      and read_number(rest) is some(small) {
    read_number(head + rest) == large + small
  }

  if rest.size >= 1 { adds_on(head, rest[..rest.size - 1]) }
  if rest.size >= 2 { adds_on(head, rest[..rest.size - 2]) }
}

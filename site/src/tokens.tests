import unicode

fn cut(line: Str) -> Text { tokenize(line).map(token => token.text).join("|") }

test "amounts are cut from their signs, however they're written" {
  expect cut("₹1,12,340.50, Rs.500/- Rs500") == "₹|1,12,340.50|,|rs|500|/|-|rs|500"
  expect cut("₹.75 per sq. ft.") == "₹|.75|per|sq|ft"
}

test "a flat's number is one word" {
  expect cut("A-101,B/2, 101A 3rd 650sqft") == "a-101|,|b/2|,|101a|3|rd|650|sqft"
  expect cut("B-wing ground-floor two-wheeler 1-3") == "b|-|wing|ground|-|floor|two-wheeler|1|-|3"
}

test "words can be in any script" { expect cut("पाणी\u{a0}बिल₹5") == "पाणी|बिल|₹|5" }

test "each token is where it says that it is" (line: Text) {
  var reached = 0
  for token in tokenize(line) {
    expect reached <= token.start < token.end
    expect line[token.start..token.end].lower_ascii() == token.text
    reached = token.end
  }
}

test "nothing that Unicode calls a space or leaves unseen changes how a line is cut" {
  for code in 0x80..=0xffff {
    char = Char.of(code) else continue
    if unicode.trim("{char}") != "" and not unicode.is_default_ignorable(char) { continue }
    expect (code, cut("{char}A-101{char}, 1{char} {char}parking{char}"))
      == (code, "a-101|,|1|parking")
  }
}

test "a joiner inside a Marathi word is part of it" {
  expect cut("पायर्\u{200d}या") == "पायर्\u{200d}या"
}

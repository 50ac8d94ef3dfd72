fn number_in(text: Str) -> Int? {
  var reader = Reader(text)
  reader.hundredths() catch _ { return none }
}

test "a number may have Indian commas, Western commas or none" {
  expect number_in(each("1,12,340.5", "112,340.50", "112340.50")) == 11_234_050
}

test "a number that may be a slip is refused" {
  expect number_in(each("48,50", "1,2345", "0.755", "1.2.3", "99999999999999999999", "five"))
    is none
}

test "a point is a decimal point just if it has digits before it, and one or two after" {
  (whole, places) = (each("", "0", "7", "48"), each(1..=3))
  for fraction in 0..10.pow(places) {
    text = "{whole}.{fraction.zero_pad(places)}"
    expected = if whole.to_int() is some(ones) and places <= 2 {
      some(100 * ones + fraction * 10.pow(2 - places))
    } else {
      none
    }

    expect (text, number_in(text)) == (text, expected)
  }
}

test "a phrase is accepted whole, or not at all" {
  var reader = Reader("Other flats")
  expect not reader.accept("other than|others") and reader.at == 0
  expect reader.accept("except|other flats") and reader.is_done()
}

test "a floor can be written in several ways" {
  var reader = Reader(each("floor 3", "3rd floor", "Third Floor"))
  expect reader.floor() == 3 and reader.is_done()

  var count = Reader("3 taps")
  expect count.floor() is none and count.at == 0
}

test "each floor's word gives its number" {
  var reader = Reader("ground first second third fourth fifth sixth seventh eighth ninth tenth")
  for floor in 0..=10 { expect reader.floor_number() == floor }
}

test "a feature is kept under its singular" {
  var reader = Reader("Taps balconies gas parking slots")
  for expected in ["tap", "balcony", "gas", "parking"] { expect reader.feature() == expected }
  expect reader.is_done()
}

test "only a blank line or a heading is a remark" {
  for line in ["", " \t\r", "#", "# Wing A", "  # Lift ₹900 shared equally"] {
    expect is_remark(line)
  }

  for line in ["#2 lift ₹900", "## Wing A", "Lift # 2", "// Lift", "-"] {
    expect not is_remark(line)
  }
}

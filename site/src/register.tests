import ./fixtures { flagged_numbers }

test "remarks are passed over, and a bad or repeated flat is flagged" {
  register =
    read_register(["# Wing A", "A-101, 500 sq ft", "", "A-102", "a101, 9 sq ft", "A-103, 1 sq ft"])
  expect register.flats.map(flat => flat.name) == ["A-101", "A-103"]
  expect register.lines.map(line => line.number) == [1, 3, 4, 5]
  expect flagged_numbers(register.lines) == [3, 4]
  expect register.lines[2].outcome is :flagged(problem)
    and problem.message == "Flat A-101 is already listed, on line 2."
  expect register.lines[3].outcome is :accepted(1)
}

test "a flat is listed once, however its number is written the second time" {
  again = each("A-101", "a-101", "A101", "a/101", " A-101 Rao", "101, wing A", "A-101, wing a")
  register = read_register(["A-101 Shah, 500 sq ft", "{again}, 600 sq ft", "B-101, 700 sq ft"])
  expect register.flats.map(flat => flat.label()) == ["A-101 Shah", "B-101"]
  expect register.line(1)?.outcome is some(:flagged(problem))
    and problem.message == "Flat A-101 is already listed, on line 1."
}

test "a flagged line doesn't use up its flat's number" {
  register = read_register(["A-101 Shah", "A-101 Rao, 600 sq ft"])
  expect register.flats.map(flat => flat.label()) == ["A-101 Rao"]
  expect flagged_numbers(register.lines) == [0]
}

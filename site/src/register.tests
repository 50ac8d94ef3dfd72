test "remarks are passed over, and a bad or repeated flat is flagged" {
  register =
    read_register(["# Wing A", "A-101, 500 sq ft", "", "A-102", "a101, 9 sq ft", "A-103, 1 sq ft"])
  expect register.flats.map(flat => flat.name) == ["A-101", "A-103"]
  expect register.entries.map(entry => entry.line) == [1, 3, 4, 5]
  expect register.flagged_count() == 2
  expect register.entries[2].outcome is :flagged(problem)
    and problem.message == "Flat A-101 is already listed, on line 2."
  expect register.entries[3].outcome is :listed(1)
}

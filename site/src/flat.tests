test "a quantity is written with its unit" {
  expect Measure.area.describe(1050.50) == "1,050.5 sq ft"
  expect Measure.area.describe(600) == "600 sq ft"
  expect Measure.flats.describe(1) == "1 flat"
  expect Measure.feature("parking").describe(2) == "2 parking spaces"
  expect Measure.feature("balcony").describe(2) == "2 balconies"
}

test "floors have their usual names" {
  floors: List<Floor> = [0, 1, 2, 3, 4, 11, 12, 13, 21, 22]
  expect floors.map(floor_name).join(" ") == "ground 1st 2nd 3rd 4th 11th 12th 13th 21st 22nd"
}

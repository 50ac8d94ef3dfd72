import ./fixtures { charges }
import ./flat { Measure }
import ./register { read_register }
import ./sheet { lines_of }

const things = """
  tap/taps ac/acs ev/evs tv/tvs car/cars garage/garages terrace/terraces house/houses niche/niches
  balcony/balconies family/families scooty/scooties chimney/chimneys key/keys letterbox/letterboxes
  dish/dishes porch/porches pass/passes bus/buses gas/gases ups/upses person/people child/children
  two-wheeler/two-wheelers
  """

test "one of a thing and several of it are counted together, and written back as they were" {
  for pair in things.words() {
    (one, some(several)) = pair.cut('/') else panic("each has a slash")
    flats = "A-101, 500 sq ft, 1 {one}\nA-102, 500 sq ft, 2 {several}"
    for line in ["Fee ₹100 per {one}", "Fee ₹300 shared by {several}"] {
      expect (line, charges(line, flats).values()) == (line, [100, 200])
    }

    expect read_register(lines_of(flats)).flats[1].features.keys() == [one]
    expect Measure.feature(one).describe(2) == "2 {several}"
  }
}

test "a flat with two ACs pays for both" {
  flats = "A-101, 500 sq ft, 1 AC\nA-102, 500 sq ft, 2 ACs"
  expect charges("Power ₹300 per AC", flats).values() == [300, 600]
}

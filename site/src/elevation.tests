type Wing = a | b | c

test "every flat has one window, in its own wing and on its own floor" (
  homes: List<(Wing, Floor)>,
) {
  flats = homes.map(((wing, floor)) => Flat { name: "", wing: wing.name, floor, area: 1 })
  var drawn = List<Int>()
  for tower in towers(flats) {
    for from_top, storey in tower.storeys {
      expect storey.floor == tower.storeys.size - 1 - from_top
      for position in storey.positions {
        expect (flats[position].wing, flats[position].floor) == (tower.wing, storey.floor)
        drawn.push(position)
      }
    }
  }

  expect drawn.sorted() == List.filled_by(flats.size, position => position)
}

import ./flat { Extent, Flat, Floor }

fn listed(name: Str, floor: Floor, area: Extent, features: [(Text, Extent)]) -> Flat {
  Flat { name, wing: name[..1], floor, area, features: Map.of(features, pair => pair) }
}

// A building that's small enough to work out by hand.
pub fn six_flats() -> List<Flat> {
  [
    listed("A-001", 0, 300, [("shop", 1)]),
    listed("A-101", 1, 500, [("parking", 1), ("tap", 3)]),
    listed("B-001", 0, 500, [("parking", 0), ("tap", 3)]),
    listed("B-101", 1, 700, [("parking", 1), ("rented", 1), ("tap", 4)]),
    listed("B-201", 2, 1000, [("parking", 2)]),
    listed("B-301", 3, 1000, [("rented", 1)]),
  ]
}

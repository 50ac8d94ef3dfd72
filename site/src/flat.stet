// A flat, and the things about it that a rule can measure.
import ./money
import ./nouns { plural }

pub type Quantity = Decimal(2)

// An area or a count. The limit keeps a rate times a quantity within an Int.
pub type Extent = Quantity where 0 <= it <= 100_000

// The ground floor is 0.
pub type Floor = Int where 0 <= it <= 99

pub data Flat {
  key name: Text,
  // This is empty in a building that has no wings.
  wing: Text,
  floor: Floor,
  area: Extent,
  household: Text = "",
  // What the flat has or is, by a singular word: 2 for "parking", 5 for "tap", or 1 for "rented".
  features: Map<Text, Extent> = Map(),
}

pub const parking = "parking"

pub type Measure = flats | area | feature(Text)

pub fn Flat.label(self) -> Text {
  if @household == "" { @name } else { "{@name} {@household}" }
}

pub fn names_of(flats: [Flat]) -> Set<Text> {
  claim every name: Text {
    result.has(name) == any flat in flats { flat.name == name }
  }

  Set.of(flats.map(flat => flat.name))
}

pub fn Flat.count(self, feature: Str) -> Extent { @features.get(feature) else 0 }

pub fn Flat.measure(self, measure: Measure) -> Extent {
  match measure {
    :flats => 1
    :area => @area
    :feature(name) => @count(name)
  }
}

pub fn Measure.unit(self) -> Text {
  match self {
    :flats => "flat"
    :area => "sq ft"
    :feature(name) => if name == parking { "parking space" } else { name }
  }
}

pub fn Measure.units(self) -> Text {
  if self is :area { @unit() } else { plural(@unit()) }
}

// Writes a quantity with its unit, as in "1,050.5 sq ft" or "2 parking spaces".
pub fn Measure.describe(self, quantity: Quantity) -> Text {
  number = money.with_indian_commas(quantity.text().without_trailing_zeros())
  "{number} {if quantity == 1 { @unit() } else { @units() }}"
}

// Names a floor, as in "ground" or "21st".
pub fn floor_name(floor: Floor) -> Text {
  if floor == 0 { return "ground" }
  if 11 <= floor <= 13 { return "{floor}th" }
  match floor % 10 {
    1 => "{floor}st"
    2 => "{floor}nd"
    3 => "{floor}rd"
    else => "{floor}th"
  }
}

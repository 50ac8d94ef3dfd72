// Which flats a rule covers.
import ./flat { Extent, Flat, Floor, Measure, floor_name, parking }

pub table Comparison | for_floors: Str | for_areas: Str {
  more               | "above"         | "over"
  less               | "below"         | "under"
  at_least           | "on or above"   | "of at least"
  at_most            | "on or below"   | "of at most"
}

pub type Condition =
  | named(List<Text>)
  | in_wings(List<Text>)
  | on_floors(List<Floor>)
  | floor(Comparison, Floor)
  | area(Comparison, Extent)
  | having(feature: Text)
  | lacking(feature: Text)

// The flats that meet all of these conditions, which is every flat if there are none.
pub data Group { conditions: List<Condition> = [] }

// The flats that are in some included group, and in no excepted one.
pub data Payers { included: List<Group> = [Group {}], excepted: List<Group> = [] }

// What each condition means. This shares no code with `covers`, which is checked against it.
pub spec fn meets(flat: Flat, condition: Condition) -> Bool {
  match condition {
    :named(names) => any name in names { flat.name == name }
    :in_wings(wings) => any wing in wings { flat.wing == wing }
    :on_floors(floors) => any floor in floors { flat.floor == floor }
    :floor(:more, floor) => flat.floor > floor
    :floor(:less, floor) => flat.floor < floor
    :floor(:at_least, floor) => flat.floor >= floor
    :floor(:at_most, floor) => flat.floor <= floor
    :area(:more, area) => flat.area > area
    :area(:less, area) => flat.area < area
    :area(:at_least, area) => flat.area >= area
    :area(:at_most, area) => flat.area <= area
    :having(feature) => flat.features.get(feature) is some(count) and count != 0
    :lacking(feature) => flat.features.get(feature) is none or flat.features.get(feature) == 0
  }
}

pub spec fn belongs(flat: Flat, group: Group) -> Bool {
  every condition in group.conditions { meets(flat, condition) }
}

pub spec fn Payers.includes(self, flat: Flat) -> Bool {
  any group in @included { belongs(flat, group) }
}

pub spec fn Payers.excepts(self, flat: Flat) -> Bool {
  any group in @excepted { belongs(flat, group) }
}

pub fn Payers.covers(self, flat: Flat) -> Bool {
  claim result == (@includes(flat) and not @excepts(flat))

  // A rule that names nobody covers everybody.
  claim if self == (Payers {}) { result }

  @included.any(group => group.covers(flat)) and not @excepted.any(group => group.covers(flat))
}

// Each wing, flat and feature that a group names is in the list. Parking needn't be.
pub spec fn Group.is_known(self, flats: [Flat]) -> Bool {
  every condition in @conditions { condition.is_known(flats) }
}

pub spec fn Condition.is_known(self, flats: [Flat]) -> Bool {
  match self {
    :named(names) => every name in names {
      any flat in flats { flat.name == name }
    }
    :in_wings(wings) => every wing in wings {
      any flat in flats { flat.wing == wing }
    }
    :having(feature) | :lacking(feature) => feature == parking
      or any flat in flats { flat.features.has(feature) }
    :on_floors(_) | :floor(_, _) | :area(_, _) => true
  }
}

pub spec fn Group.names(self, flat: Flat) -> Bool {
  any condition in @conditions { condition is :named(_) and meets(flat, condition) }
}

// A group names nothing unknown, and has in it each flat that it names by number.
pub spec fn Group.fits(self, flats: [Flat]) -> Bool {
  @is_known(flats) and every flat in flats { belongs(flat, self) or not @names(flat) }
}

// Each group fits, and if any flat is included, each exception takes one of those away.
pub spec fn Payers.fits(self, flats: [Flat]) -> Bool {
  (every group in @included { group.fits(flats) })
    and (every group in @excepted { group.fits(flats) })
    and @uses_each_exception(flats)
}

// So payers that fit, and have an exception, do let some flat off.
pub proof fn lets_a_flat_off(payers: Payers, flats: [Flat]) {
  claim if payers.fits(flats)
      and not payers.excepted.is_empty()
      and (any flat in flats { payers.includes(flat) }) {
    any flat in flats { payers.includes(flat) and payers.excepts(flat) }
  }

  if not payers.excepted.is_empty() {
    included = flats.filter(flat => payers.includes(flat))
    prove if payers.fits(flats) and not included.is_empty() {
      takes_from(included, payers.excepted[0])
    }
  }
}

spec fn Payers.uses_each_exception(self, flats: [Flat]) -> Bool {
  included = flats.filter(flat => @includes(flat))
  included.is_empty() or every group in @excepted { takes_from(included, group) }
}

// Each flat that an exception names counts as an exception of its own.
spec fn takes_from(included: [Flat], exception: Group) -> Bool {
  (any flat in included { belongs(flat, exception) }) and every condition in exception.conditions {
    if condition is :named(names) {
      every name in names {
        any flat in included { flat.name == name }
      }
    }
  }
}

// Whether some flats are included, and yet one of the exceptions takes none of them away.
pub fn Payers.has_idle_exception(self, flats: [Flat]) -> Bool {
  claim result == not @uses_each_exception(flats)

  included = flats.filter(flat => @included.any(group => group.covers(flat)))
  prove identical(included, flats.filter(flat => @includes(flat)))
  not included.is_empty() and @excepted.any(group => group.is_idle(included))
}

fn Group.is_idle(self, included: [Flat]) -> Bool {
  claim result == not takes_from(included, self)

  not included.any(flat => @covers(flat)) or @conditions.any(condition => {
    condition is :named(names) and names.any(name => included.all(flat => flat.name != name))
  })
}

// A flat that the group names by number, and that its other conditions then leave out.
pub fn Group.stray_flat(self, flats: [Flat]) -> Flat? {
  claim (result is none) == every flat in flats { belongs(flat, self) or not @names(flat) }

  flats.first_where(flat => {
    @conditions.any(condition => condition is :named(_) and condition.is_met_by(flat))
      and not @covers(flat)
  })
}

// Whether a wing or a flat is named before any "except".
pub fn Payers.names_wing_or_flat(self) -> Bool {
  claim result == any group in @included {
    any condition in group.conditions { condition is :in_wings(_) or condition is :named(_) }
  }

  @included.any(group => group.conditions.any(condition => condition is :in_wings(_) | :named(_)))
}

fn Group.covers(self, flat: Flat) -> Bool {
  claim result == belongs(flat, self)

  @conditions.all(condition => condition.is_met_by(flat))
}

fn Condition.is_met_by(self, flat: Flat) -> Bool {
  match self {
    :named(names) => names.has(flat.name)
    :in_wings(wings) => wings.has(flat.wing)
    :on_floors(floors) => floors.has(flat.floor)
    :floor(comparison, floor) => comparison.holds(flat.floor, floor)
    :area(comparison, area) => comparison.holds(flat.area.units, area.units)
    :having(feature) => flat.count(feature) > 0
    :lacking(feature) => flat.count(feature) == 0
  }
}

pub fn Comparison.holds(self, value: Int, limit: Int) -> Bool {
  match self {
    :more => value > limit
    :less => value < limit
    :at_least => value >= limit
    :at_most => value <= limit
  }
}

// Says it back in one fixed wording, so that the writer can see how their sentence was understood.
pub fn Payers.describe(self) -> Text {
  included = @included.map(group => group.describe()).join(", plus ")
  if @excepted.is_empty() { return included }
  "{included}, except {@excepted.map(group => group.describe()).join(" and ")}"
}

fn Group.describe(self) -> Text {
  if @conditions.is_empty() { return "all flats" }
  "flats {@conditions.map(condition => condition.describe()).join(" ")}"
}

fn Condition.describe(self) -> Text {
  match self {
    :named(names) => "numbered {either(names)}"
    :in_wings(wings) => "in wing {either(wings)}"
    :on_floors(floors) => "on the {either(floors.map(floor_name))} floor"
    :floor(comparison, floor) => "{comparison.for_floors} the {floor_name(floor)} floor"
    :area(comparison, area) => "{comparison.for_areas} {Measure.area.describe(area)}"
    :having(feature) => "listed with “{feature}”"
    :lacking(feature) => "listed without “{feature}”"
  }
}

fn either(choices: [Text]) -> Text {
  if choices.size < 2 { return choices.join("") }
  "{choices[..choices.size - 1].join(", ")} or {choices[choices.size - 1]}"
}

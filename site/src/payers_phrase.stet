// Reads the end of a sentence, which says who pays: "wing B above the ground floor except B-201".
//
//   payers    = groups, "except" groups, or both
//   groups    = group, then any more, each after "and", "plus", "or" or a comma
//   group     = conditions that a flat has to meet all of, among words such as "the" and "flats"
//   condition = a comparison, "with" or "without" a feature, wings, floors, flats' numbers, or a
//               kind of flat
//
// This fails by itself only where words can't be read. What's read but in doubt is refused by
// payers_doubts.stet, and the first fault that either meets is the one that's flagged.
import ./flat { Flat, Floor, parking }
import ./flat_line { read_flat_number }
import ./payers { Comparison, Condition, Group, Payers }
import ./payers_doubts {
  refuse_bare_flats, refuse_broken_condition, refuse_closing_comma, refuse_count,
  refuse_flat_as_floor, refuse_idle_exception, refuse_last_comma, refuse_narrowing_or,
  refuse_second_except, refuse_second_feature, refuse_second_floor, refuse_straddled_bracket,
  refuse_stray_flat, refuse_things_as_payers, refuse_two_wings,
}
import ./reader { Problem, Reader, square_feet }
import ./words { equally, everyone, except, in_proportion }

pub const joiners = ", and|, or|,|and|&|or"
const group_joiners = ", plus|plus|, and|, or|,|and|&|or"
const fillers = "the|every|each|in|on|of|that|which|are|-"
const having = "with a|with an|with|having|have"
const lacking = "without a|without an|without|with no|have no|not"

// Whether the words come before "except" or after it.
type Side = included | excepted

table wordings(comparison: Comparison) -> Str {
  :more     => "above|over|higher than|larger than|bigger than|more than"
  :less     => "below|under|lower than|smaller than|less than"
  :at_least => "at least"
  :at_most  => "at most|up to|upto"
}

// Every wing, flat and feature has to be in the list, or "except shpos" would except nobody.
// `kind_ends` has each token that comes just after words such as "shared by shops".
pub fn read_payers(edit reader: Reader, flats: [Flat], kind_ends: [Int]) -> Payers fails Problem {
  claim if succeeds { result.fits(flats) }

  var payers = Payers {}
  if not reader.sees(except) {
    payers.included = read_groups(edit reader, flats, :included, kind_ends)
  }

  first = reader.at
  if reader.accept(except) {
    payers.excepted = read_groups(edit reader, flats, :excepted, kind_ends)
  }

  refuse_closing_comma(reader, first)
  refuse_second_except(reader)
  refuse_idle_exception(payers, reader, first, flats)
  payers
}

// How a group is joined to those before it. The first is a fresh start too.
pub type Joiner = comma | and_also | fresh_start

table joiner_of(last_word: Str) -> Joiner {
  ","          => :comma
  "and" or "&" => :and_also
  else         => :fresh_start
}

// `first` is the token that its words begin at.
pub data ListedGroup { group: Group, joiner: Joiner, first: Int }

fn read_groups(edit reader: Reader, flats: [Flat], side: Side, kind_ends: [Int]) -> List<Group> {
  claim if succeeds {
    every group in result { group.fits(flats) }
  }

  first = reader.at
  var list = List<ListedGroup>(), joiner = Joiner.fresh_start
  loop {
    start = reader.at
    group = read_group(edit reader, flats, side, kind_ends.has(start))
    list.push(ListedGroup { group, joiner, first: start })
    refuse_bare_flats(list, reader)
    if not reader.accept(group_joiners) or reader.sees(except) { break }
    joiner = joiner_of(reader.peek(-1))
  }

  refuse_last_comma(list, reader)
  refuse_straddled_bracket(reader, first)
  list.map(listed => listed.group)
}

// Its words are the tokens from `first` up to `end`.
pub data StatedCondition { condition: Condition, first: Int, end: Int }

fn read_group(edit reader: Reader, flats: [Flat], side: Side, follows_kind: Bool) -> Group {
  claim if succeeds { result.fits(flats) }

  first = reader.at
  var stated = List<StatedCondition>(), is_complete = false
  while not is_past_groups(reader) {
    if reader.sees(group_joiners) and not accept_narrowing(edit reader) { break }
    if reader.accept("only") { continue }
    is_complete = not reader.accept(fillers)
    if not is_complete or reader.accept(everyone) { continue }

    start = reader.at
    condition = read_condition(edit reader, flats, side)
    stated.push(StatedCondition { condition, first: start, end: reader.at })
    refuse_broken_condition(reader, start)
    refuse_two_wings(stated, reader, follows_kind)
  }

  if not is_complete {
    fail reader.problem("Say which flats, such as “all flats” or “wing B”.")
  }

  group = Group { conditions: stated.map(one => one.condition) }
  refuse_straddled_bracket(reader, first)
  refuse_stray_flat(group, reader, first, flats)
  group
}

pub fn is_past_groups(reader: Reader) -> Bool {
  reader.is_done() or reader.sees(except) or reader.sees(equally) or reader.sees(in_proportion)
}

// "And" usually adds flats, but in "above floor 1 and below floor 4" it goes on about the same
// ones.
fn accept_narrowing(edit reader: Reader) -> Bool {
  var ahead = copy reader
  if not (ahead.accept(joiners) and is_at_description(ahead)) { return false }
  refuse_narrowing_or(ahead, reader.at)
  reader.at = ahead.at
  true
}

pub fn is_at_description(reader: Reader) -> Bool {
  reader.sees("in|on|of")
    or reader.sees(having)
    or reader.sees(lacking)
    or Comparison.all.any(comparison => reader.sees(wordings(comparison)))
}

fn read_condition(edit reader: Reader, flats: [Flat], side: Side) -> Condition {
  claim if succeeds { result.is_known(flats) }

  refuse_count(reader, flats)
  for comparison in Comparison.all {
    if reader.accept(wordings(comparison)) {
      return read_comparison(edit reader, flats, comparison)
    }
  }

  if reader.accept(lacking) { return :lacking(read_lone_feature(edit reader, flats)) }
  if reader.accept(having) { return :having(read_lone_feature(edit reader, flats)) }
  if read_wings(edit reader, flats) is some(wings) { return :in_wings(wings) }
  if read_floors(edit reader, flats) is some(condition) { return condition }
  if read_flat_number(reader.peek()) is not none { return :named(read_names(edit reader, flats)) }

  // What's left is a kind of flat, such as "shops" or the start of "rented flats".
  first = reader.at
  kind = read_feature(edit reader, flats)
  if side == :included { refuse_things_as_payers(kind, reader, first, flats) }
  :having(kind)
}

// Reads the floor or the area that comes after "above" or the like.
fn read_comparison(edit reader: Reader, flats: [Flat], comparison: Comparison) -> Condition {
  reader.accept("the")
  first = reader.at
  if reader.floor() is some(floor) {
    refuse_second_floor(comparison, floor, reader, first, flats)
    return :floor(comparison, floor)
  }

  if reader.is_at(:number) {
    area = reader.extent()
    if reader.accept(square_feet) { return :area(comparison, area) }
  }

  fail reader.problem("Give a floor or an area here, such as “the 2nd floor” or “600 sq ft”.")
}

pub fn read_feature(edit reader: Reader, flats: [Flat]) -> Text fails Problem {
  if reader.is_done() { fail reader.problem("The sentence stops short here.") }
  unknown =
    reader.problem("“{reader.peek()}” isn't understood here, and no flat is listed with it.")
  feature = reader.feature() else fail unknown
  if feature != parking and not flats.any(flat => flat.features.has(feature)) { fail unknown }
  feature
}

fn read_lone_feature(edit reader: Reader, flats: [Flat]) -> Text {
  feature = read_feature(edit reader, flats)
  refuse_second_feature(reader, flats)
  feature
}

// Reads "wing B", "wings A and B", "wing A and wing B" or "A and B wings".
fn read_wings(edit reader: Reader, flats: [Flat]) -> List<Text>? {
  var ahead = copy reader, wings = List<Text>(), end = reader.at, says_wing = false
  loop {
    is_named = ahead.accept("wing -|wing|wings|in wing")
    wing = ahead.peek().upper_ascii()
    could_be_wing = ahead.is_at(:word) and (wing.size == 1 or flats.any(flat => flat.wing == wing))
    if is_named and ahead.is_done() { fail ahead.problem("Say which wing.") }
    if not (is_named or could_be_wing) { break }

    wings.push(wing)
    ahead.at += 1
    if is_named or ahead.accept("- wing|wing|wings") { says_wing = true }
    end = ahead.at
    if not ahead.accept(joiners) { break }
  }

  if not says_wing { return none }
  first = replace(edit reader.at, end)
  if wings.first_where(wing => flats.all(flat => flat.wing != wing)) is some(missing) {
    fail reader.problem_from(first, "No flat is in wing {missing}.")
  }

  wings
}

// Reads a list of floors, or else "from the 2nd floor" or "2nd floor and above".
fn read_floors(edit reader: Reader, flats: [Flat]) -> Condition? {
  is_start = reader.sees("from")
  floors = try read_floor_list(edit reader, flats)
  [floor] = floors else return :on_floors(floors)
  if accept_ending(edit reader, "and above|or above|and up|upwards|onwards") or is_start {
    return :floor(:at_least, floor)
  }

  if accept_ending(edit reader, "and below|or below") {
    :floor(:at_most, floor)
  } else {
    :on_floors(floors)
  }
}

// In "2nd floor and above 600 sq ft", those words begin the next condition instead.
fn accept_ending(edit reader: Reader, phrases: Str) -> Bool {
  var ahead = copy reader
  ahead.accept(phrases)
    and not ahead.is_at(:number)
    and not ahead.sees("the|floor")
    and ahead.floor() is none
    and reader.accept(phrases)
}

// Reads "ground floor", "floors 1, 3 and 5" or "1st to 3rd floors".
pub fn read_floor_list(edit reader: Reader, flats: [Flat]) -> List<Floor>? {
  var ahead = copy reader, floors = List<Floor>(), range_start: Floor? = none
  var follows_floor = false, waiting = List<FloorMention>(), certain: List<Floor>? = none
  ahead.accept("from")
  while read_floor_mention(edit ahead, follows_floor) is some(mention) {
    floor = mention.floor
    follows_floor = mention.follows_floor
    start = range_start else floor
    for between in min(start, floor)..=max(start, floor) {
      if not floors.has(between) { floors.push(between) }
    }

    // The 2 in "ground floor and 2 BHK flats" isn't a floor, so a number waits for that word.
    waiting.push(mention)
    if mention.follows_floor or mention.precedes_floor or mention.is_ground {
      for waited in waiting { refuse_flat_as_floor(waited, ahead, flats) }

      waiting.clear()
      (certain, reader.at) = (some(floors), ahead.at)
    }

    range_start = if ahead.accept("to|up to|upto|through|-|–") { floor } else { none }
    if range_start is none and not ahead.accept("and on") and not ahead.accept(joiners) { break }
  }

  certain
}

// One floor of a list, as it's written.
pub data FloorMention {
  floor: Floor,
  // The last token of its number, which is the "rd" of "3rd".
  number_at: Int,
  is_ground: Bool,
  // Whether the word "floor" comes anywhere before it in the list, and whether it comes just after.
  follows_floor: Bool,
  precedes_floor: Bool,
}

// Reads "the 3rd floor", "floors 3" or just "3".
pub fn read_floor_mention(edit reader: Reader, has_said_floor: Bool) -> FloorMention? {
  reader.accept("the")
  follows_floor = reader.accept("floor|floors") or has_said_floor
  is_ground = reader.sees("ground")
  floor = try reader.floor_number()
  number_at = reader.at - 1
  precedes_floor = reader.accept("- floor|floor|floors")
  FloorMention { floor, number_at, is_ground, follows_floor, precedes_floor }
}

// Reads "A-101, A-102 and B-003".
fn read_names(edit reader: Reader, flats: [Flat]) -> List<Text> {
  var names = List<Text>(), end = reader.at
  while read_flat_number(reader.peek()) is some(number)
      and flats.any(flat => flat.name == number.name()) {
    names.push(number.name())
    reader.at += 1
    end = reader.at
    if not reader.accept(joiners) { break }
  }

  if names.is_empty() {
    fail reader.problem("There's no flat {reader.peek().upper_ascii()} in the list.")
  }

  reader.at = end
  names
}

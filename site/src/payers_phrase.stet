// Reads the end of a sentence, which says who pays: "wing B above the ground floor except B-201".
import ./flat { Flat, Floor, Measure, parking }
import ./flat_line { read_number }
import ./nouns { singular }
import ./payers { Comparison, Condition, Group, Payers }
import ./reader { Problem, Reader, square_feet }
import ./words { equally, everyone, except, in_proportion, one_flat, several_flats }

const joiners = ", and|, or|,|and|&|or"
const group_joiners = ", plus|plus|, and|, or|,|and|&|or"
const fillers = "the|every|each|in|on|of|that|which|are|-"
const having = "with a|with an|with|having|have"
const lacking = "without a|without an|without|with no|have no|not"

const unclear_brackets = "These brackets can't be followed. Put “plus” between separate groups of flats, and all who pay before any “except”."

// Whether the words come before "except" or after it.
type Side = included | excepted

table wordings(comparison: Comparison) -> Str {
  :more     => "above|over|higher than|larger than|bigger than|more than"
  :less     => "below|under|lower than|smaller than|less than"
  :at_least => "at least"
  :at_most  => "at most|up to|upto"
}

// Every wing, flat and feature has to be in the list, or "except shpos" would except nobody.
pub fn read_payers(edit reader: Reader, flats: [Flat]) -> Payers fails Problem {
  claim if succeeds { result.fits(flats) }

  var payers = Payers {}
  if not reader.sees(except) { payers.included = read_groups(edit reader, flats, :included) }
  first = reader.at
  if reader.accept(except) { payers.excepted = read_groups(edit reader, flats, :excepted) }
  refuse_closing_comma(reader, first)
  if reader.sees(except) {
    fail reader.problem("Use “except” once, and join the rest with “and”.")
  }

  // In "wing B except B-101 and wing A", wing A was surely meant to pay.
  if payers.has_idle_exception(flats) {
    fail reader.problem_from(
      first,
      "Part of this excepts no flat. Put all who pay before “except”.",
    )
  }

  payers
}

fn read_groups(edit reader: Reader, flats: [Flat], side: Side) -> List<Group> {
  claim if succeeds {
    every group in result { group.fits(flats) }
  }

  first = reader.at
  var groups: List<Group> = [read_group(edit reader, flats, side)]

  // "Wing B, first floor" could be one group or two, so a list has to end with "and" or "plus".
  var last_comma: Problem? = none

  // The group and the token at which the latest list begins. "Plus" or "or" begins another.
  var list_start = 0, list_first = first
  loop {
    joiner = reader.problem("Write “and” here to add these flats, or drop the comma to need both.")
    if not reader.accept(group_joiners) or reader.sees(except) { break }
    word = reader.peek(-1)
    last_comma = if word == "," { joiner } else { none }
    if word is "plus" | "or" { (list_start, list_first) = (groups.size, reader.at) }
    groups.push(read_group(edit reader, flats, side))
    if word is "and" | "&" { refuse_bare_flats(groups[list_start..], reader, list_first) }
  }

  if last_comma is some(problem) { fail problem }
  if reader.straddles_bracket(first) { fail reader.problem_from(first, unclear_brackets) }
  groups
}

// Nobody who writes "wing A shops and flats" means every flat, as its last word would by itself.
fn refuse_bare_flats(list: [Group], reader: Reader, first: Int) {
  names_place = list.any(group => {
    group.conditions.any(condition => condition is :in_wings(_) | :on_floors(_) | :floor(_, _))
  })

  if names_place and list.any(group => group.conditions.is_empty()) {
    fail reader.problem_from(
      first,
      "This takes in every flat of the society. Write just the wing or the floor, as in “wing A” or “the ground floor”, to mean all that's there.",
    )
  }
}

fn read_group(edit reader: Reader, flats: [Flat], side: Side) -> Group {
  claim if succeeds { result.fits(flats) }

  first = reader.at
  var group = Group {}, is_complete = false
  var is_narrowed = follows_kind_of_flat(reader, flats), two_wings: Problem? = none
  while not is_past_groups(reader) {
    if reader.sees(group_joiners) and not accept_narrowing(edit reader) { break }
    if reader.accept("only") { continue }
    is_complete = not reader.accept(fillers)
    if is_complete and not reader.accept(everyone) {
      start = reader.at
      condition = read_condition(edit reader, flats, side)
      refuse_broken_condition(reader, start)

      // In "shops in wing A and wing B ground floor flats", each wing may have words of its own.
      if condition is :in_wings(_) and is_narrowed { two_wings = doubt_wings(reader, start) }
      if condition is :on_floors(_) | :floor(_, _) | :having(_) | :lacking(_) {
        if two_wings is some(problem) { fail problem }
        is_narrowed = true
      }

      group.conditions.push(condition)
    }
  }

  if not is_complete {
    fail reader.problem("Say which flats, such as “all flats” or “wing B”.")
  }

  if reader.straddles_bracket(first) { fail reader.problem_from(first, unclear_brackets) }

  // In "B-101 and B-202 (rented)", the last word may be meant for just the second flat.
  if group.stray_flat(flats) is some(stray) {
    fail reader.problem_from(
      first,
      "{stray.name} is named, but the rest of this leaves it out. List flats by their numbers alone, with “and”.",
    )
  }

  group
}

// The "shops" of "shared by shops in wing A" has been read as the measure, but says who pays too.
fn follows_kind_of_flat(reader: Reader, flats: [Flat]) -> Bool {
  feature = singular(reader.peek(-1))
  reader.peek(-2) == "by"
    and feature != parking
    and flats.map(flat => flat.count(feature)).max() == 1
}

// Unlike "wings A and B", "wing A and wing B" may be where one group ends and the next begins.
fn doubt_wings(reader: Reader, first: Int) -> Problem? {
  words = reader.tokens[first..reader.at].map(token => singular(token.text))
  between = words[(try words.find("wing"))..(try words.find_last_where(word => word == "wing"))]
  if not between.any(word => word is "and" | "&") { return none }
  reader.problem_from(
    first,
    "Write “plus” between these wings if each has its own floors or flats. If all of it is meant for both, put it like “wings A and B”.",
  )
}

// The two wings in "shops (wing A) and wing B" aren't one list.
fn refuse_broken_condition(reader: Reader, first: Int) {
  if reader.text_of(reader.span_from(first)).has(')') or reader.straddles_bracket(first) {
    fail reader.problem_from(first, unclear_brackets)
  }
}

fn is_past_groups(reader: Reader) -> Bool {
  reader.is_done() or reader.sees(except) or reader.sees(equally) or reader.sees(in_proportion)
}

// "And" usually adds flats, but in "above floor 1 and below floor 4" it goes on about the same
// ones.
fn accept_narrowing(edit reader: Reader) -> Bool {
  first = reader.at
  is_and = reader.accept(", and|and|&") or (not reader.accept(", or|or") and reader.accept(","))
  goes_on = is_at_description(reader)
  if goes_on and not is_and {
    fail reader.problem_from(first, "Name the flats again after “or”.")
  }

  if not goes_on { reader.at = first }
  goes_on
}

fn is_at_description(reader: Reader) -> Bool {
  reader.sees("in|on|of")
    or reader.sees(having)
    or reader.sees(lacking)
    or Comparison.all.any(comparison => reader.sees(wordings(comparison)))
}

// In "all flats, except shops, in wing B", the second comma may end the exception.
fn refuse_closing_comma(reader: Reader, first: Int) {
  for at in first..reader.at {
    var ahead = Reader { ..reader, at }
    if ahead.accept(", and|,") and is_at_description(ahead) {
      fail ahead.problem_from(
        at,
        "Drop this comma if the exception goes on, or else put what follows it before “except”.",
      )
    }
  }
}

fn read_condition(edit reader: Reader, flats: [Flat], side: Side) -> Condition {
  claim if succeeds { result.is_known(flats) }

  refuse_count(reader, flats)
  for comparison in Comparison.all {
    if reader.accept(wordings(comparison)) { return read_limit(edit reader, flats, comparison) }
  }

  if reader.accept(lacking) { return :lacking(read_lone_feature(edit reader, flats)) }
  if reader.accept(having) { return :having(read_lone_feature(edit reader, flats)) }
  if read_wings(edit reader, flats) is some(wings) { return :in_wings(wings) }
  if read_floors(edit reader, flats) is some(condition) { return condition }
  if read_number(reader.peek()) is not none { return :named(read_names(edit reader, flats)) }
  :having(read_kind_of_flat(edit reader, flats, side))
}

// The 4 in "all 4 floors" isn't the 4th. This looks at the start of a condition, so it never meets
// the number that ends a list or a range.
fn refuse_count(take reader: Reader, flats: [Flat]) {
  while reader.accept("from|the|floors") {}

  if reader.is_at(:number) and not follows_label(reader) and precedes_things(reader, flats) {
    fail reader.problem(
      "This number may be a count. Leave it out, as in “all flats” or “wing B”, or say which you mean, as in “flat 3” or “floors 1 to 4”."
    )
  }
}

// As in "shop 2", "wing-2" or "flat (2)", but not "per flat (2 BHK)".
fn follows_label(reader: Reader) -> Bool {
  label = reader.peek(if reader.peek(-1) == "-" { -2 } else { -1 })
  begins_aside = reader.had_bracket('(', reader.at) and not reader.had_bracket(')', reader.at + 1)
  label is "flat" | "shop" | "floor" | "wing" and not begins_aside
}

// Only nouns can be counted, so this lacks the "all" and "everybody" of `everyone`. "2 floor" is
// the 2nd floor.
const countable = "floors|{several_flats}|{one_flat}"

// As in "2 shops" or "2-BHK", but not "2 (shop)" or "2 - shop".
fn precedes_things(reader: Reader, flats: [Flat]) -> Bool {
  var ahead = Reader { ..reader, at: reader.at + 1 }
  if reader.line[reader.tokens[reader.at].end..].starts_with("-") { ahead.accept("-") }
  if ahead.had_bracket('(', ahead.at) { return false }
  ahead.sees(countable)
    or (ahead.feature() is some(feature) and flats.any(flat => flat.features.has(feature)))
}

// Reads "shops", or the start of "rented flats". "Parking spaces" can't stand for the flats that
// pay if one of them has two, since it may be meant to pay twice.
fn read_kind_of_flat(edit reader: Reader, flats: [Flat], side: Side) -> Text {
  first = reader.at
  feature = read_feature(edit reader, flats)
  if side == :included
      and not reader.sees(everyone)
      and flats.any(flat => flat.count(feature) > 1) {
    things: Text = if feature == parking { parking } else { reader.peek(-1) }
    fail reader.problem_from(
      first,
      "To count every {Measure.feature(feature).unit()}, write “shared by {things}”. "
        + "To count each flat once, write “among flats with {things}”.",
    )
  }

  feature
}

fn read_limit(edit reader: Reader, flats: [Flat], comparison: Comparison) -> Condition {
  reader.accept("the")
  first = reader.at
  if reader.floor() is some(floor) {
    // In "above the ground and first floors", the first floor isn't a group of its own.
    var ahead = copy reader
    if ahead.accept(joiners) and read_floor_list(edit ahead, flats) is some(others) {
      adds_nothing = is_past_groups(ahead) and others.all(other => comparison.holds(other, floor))
      if adds_nothing or reader.peek(-1) == "ground" {
        fail ahead.problem_from(first, "Give just one floor here, as in “above the 1st floor”.")
      }
    }

    return :floor(comparison, floor)
  }

  if reader.is_at(:number) {
    area = reader.extent()
    if reader.accept(square_feet) { return :area(comparison, area) }
  }

  fail reader.problem("Give a floor or an area here, such as “the 2nd floor” or “600 sq ft”.")
}

pub fn read_feature(edit reader: Reader, flats: [Flat]) -> Text fails Problem {
  if reader.is_done() { fail reader.problem("The sentence stops short here.") }
  unknown =
    reader.problem("“{reader.peek()}” isn't understood here, and no flat is listed with it.")
  feature = reader.feature() else fail unknown
  if feature != parking and not flats.any(flat => flat.features.has(feature)) { fail unknown }
  feature
}

// "Flats with parking and shops" could be one kind of flat or two, so it isn't guessed at.
fn read_lone_feature(edit reader: Reader, flats: [Flat]) -> Text {
  feature = read_feature(edit reader, flats)
  var ahead = copy reader
  if ahead.accept(joiners)
      and ahead.feature() is some(next)
      and not ahead.sees(everyone)
      and flats.any(flat => flat.features.has(next)) {
    fail ahead.problem_from(
      reader.at,
      "Write “and with {next}” to need both, or “plus {next}” to add those flats.",
    )
  }

  feature
}

// Reads "wing B", "wings A and B", "wing A and wing B" or "A and B wings".
fn read_wings(edit reader: Reader, flats: [Flat]) -> List<Text>? {
  var ahead = copy reader, wings = List<Text>(), end = reader.at, says_wing = false
  loop {
    is_named = ahead.accept("wing -|wing|wings|in wing")
    wing = ahead.peek().upper_ascii()
    could_be_wing = ahead.is_at(:word) and (wing.size == 1 or flats.any(flat => flat.wing == wing))
    if is_named and ahead.is_done() { fail ahead.problem("Say which wing.") }
    if not (is_named or could_be_wing) { break }

    wings.push(wing)
    ahead.at += 1
    if is_named or ahead.accept("- wing|wing|wings") { says_wing = true }
    end = ahead.at
    if not ahead.accept(joiners) { break }
  }

  if not says_wing { return none }
  first = replace(edit reader.at, end)
  if wings.first_where(wing => flats.all(flat => flat.wing != wing)) is some(missing) {
    fail reader.problem_from(first, "No flat is in wing {missing}.")
  }

  wings
}

// Reads a list of floors, or else "from the 2nd floor" or "2nd floor and above".
fn read_floors(edit reader: Reader, flats: [Flat]) -> Condition? {
  is_start = reader.sees("from")
  floors = try read_floor_list(edit reader, flats)
  [floor] = floors else return :on_floors(floors)
  if accept_ending(edit reader, "and above|or above|and up|upwards|onwards") or is_start {
    return :floor(:at_least, floor)
  }

  if accept_ending(edit reader, "and below|or below") {
    :floor(:at_most, floor)
  } else {
    :on_floors(floors)
  }
}

// In "2nd floor and above 600 sq ft", those words begin the next condition instead.
fn accept_ending(edit reader: Reader, phrases: Str) -> Bool {
  var ahead = copy reader
  ahead.accept(phrases)
    and not ahead.is_at(:number)
    and not ahead.sees("the|floor")
    and ahead.floor() is none
    and reader.accept(phrases)
}

// Reads "ground floor", "floors 1, 3 and 5" or "1st to 3rd floors".
fn read_floor_list(edit reader: Reader, flats: [Flat]) -> List<Floor>? {
  var ahead = copy reader, floors = List<Floor>(), range_start: Floor? = none
  var follows_floor = false, waiting = List<FloorMention>(), certain: List<Floor>? = none
  ahead.accept("from")
  while read_floor_mention(edit ahead, follows_floor) is some(mention) {
    floor = mention.floor
    follows_floor = mention.follows_floor
    start = range_start else floor
    for between in min(start, floor)..=max(start, floor) {
      if not floors.has(between) { floors.push(between) }
    }

    // The 2 in "ground floor and 2 BHK flats" isn't a floor, so a number waits for that word.
    waiting.push(mention)
    if mention.follows_floor or mention.precedes_floor or mention.is_ground {
      for waited in waiting { refuse_flat_as_floor(waited, ahead, flats) }

      waiting.clear()
      (certain, reader.at) = (some(floors), ahead.at)
    }

    range_start = if ahead.accept("to|up to|upto|through|-|–") { floor } else { none }
    if range_start is none and not ahead.accept("and on") and not ahead.accept(joiners) { break }
  }

  certain
}

// One floor of a list, as it's written.
pub data FloorMention {
  floor: Floor,
  // The last token of its number, which is the "rd" of "3rd".
  number_at: Int,
  is_ground: Bool,
  // Whether the word "floor" comes anywhere before it in the list, and whether it comes just after.
  follows_floor: Bool,
  precedes_floor: Bool,
}

// Reads "the 3rd floor", "floors 3" or just "3".
pub fn read_floor_mention(edit reader: Reader, has_said_floor: Bool) -> FloorMention? {
  reader.accept("the")
  follows_floor = reader.accept("floor|floors") or has_said_floor
  is_ground = reader.sees("ground")
  floor = try reader.floor_number()
  number_at = reader.at - 1
  precedes_floor = reader.accept("- floor|floor|floors")
  FloorMention { floor, number_at, is_ground, follows_floor, precedes_floor }
}

// "Between the 1st and 4th floors" may be just those two, or all from one to the other.
pub fn refuse_between_floors(reader: Reader) fails Problem {
  for at in reader.at..reader.tokens.size {
    if reader.tokens[at].text != "between" { continue }
    var ahead = Reader { ..reader, at: at + 1 }
    one = read_floor_mention(edit ahead, false) else continue
    if not ahead.accept(", and|and|&") { continue }
    ahead.accept("on")
    other = read_floor_mention(edit ahead, one.follows_floor) else continue

    // Bare numbers, as in "between 1 and 4", are flats.
    is_in_digits = ahead.tokens[other.number_at].text.to_int() is not none
    if other.follows_floor or other.precedes_floor or not is_in_digits {
      fail ahead.problem_from(
        at,
        "Write “among floors {one.floor} to {other.floor}” to take in the floors between them, "
          + "or “among floors {one.floor} and {other.floor}” for just those two.",
      )
    }
  }
}

// A number that has been read as a floor may be a flat, as in "flat 3 and the ground floor".
fn refuse_flat_as_floor(mention: FloorMention, reader: Reader, flats: [Flat]) {
  number = reader.tokens[mention.number_at].text
  if mention.follows_floor and number.size < 3 { return }
  if flats.any(flat => flat.name == number) {
    fail Reader { ..reader, at: mention.number_at }.problem(
      "{number} could be a flat or a floor. Put “plus” between flats and floors, and write floors like “2nd”."
    )
  }
}

fn read_names(edit reader: Reader, flats: [Flat]) -> List<Text> {
  var names = List<Text>(), end = reader.at
  while read_number(reader.peek()) is some(number)
      and flats.any(flat => flat.name == number.name()) {
    names.push(number.name())
    reader.at += 1
    end = reader.at
    if not reader.accept(joiners) { break }
  }

  if names.is_empty() {
    fail reader.problem("There's no flat {reader.peek().upper_ascii()} in the list.")
  }

  reader.at = end
  names
}

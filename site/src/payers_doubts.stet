// Refuses words for who pays that can be read, but may not mean what they're read as. The grammar
// is in payers_phrase.stet, which calls each of these as soon as it has read the words in question.
// Where one takes `first`, those are the words from that token up to the reader.
import ./flat { Flat, Floor, Measure, parking }
import ./nouns { singular }
import ./payers { Comparison, Condition, Group, Payers }
import ./payers_phrase {
  FloorMention, ListedGroup, StatedCondition, is_at_description, is_past_groups, joiners,
  read_floor_list, read_floor_mention,
}
import ./reader { Problem, Reader }
import ./tokens { Token }
import ./words { everyone, except, one_flat, several_flats }

// Exceptions

// In "all flats, except shops, in wing B", the second comma may end the exception.
pub fn refuse_closing_comma(reader: Reader, first: Int) {
  for at in first..reader.at {
    var ahead = Reader { ..reader, at }
    if ahead.accept(", and|,") and is_at_description(ahead) {
      fail ahead.problem_from(
        at,
        "Drop this comma if the exception goes on, or else put what follows it before “except”.",
      )
    }
  }
}

// A second "except" could take more flats away, or put some back.
pub fn refuse_second_except(reader: Reader) {
  if reader.sees(except) {
    fail reader.problem("Use “except” once, and join the rest with “and”.")
  }
}

// In "wing B except B-101 and wing A", wing A was surely meant to pay.
pub fn refuse_idle_exception(payers: Payers, reader: Reader, first: Int, flats: [Flat]) {
  if payers.has_idle_exception(flats) {
    fail reader.problem_from(
      first,
      "Part of this excepts no flat. Put all who pay before “except”.",
    )
  }
}

// Lists of groups

// "Wing B, first floor" could be one group or two, so a list can't end with just a comma.
pub fn refuse_last_comma(list: [ListedGroup], reader: Reader) {
  if list.last() is some(last) and last.joiner == :comma {
    fail Reader { ..reader, at: last.first - 1 }.problem(
      "Write “and” here to add these flats, or drop the comma to need both."
    )
  }
}

// Nobody who writes "wing A shops and flats" means every flat, as its last word would by itself.
pub fn refuse_bare_flats(list: [ListedGroup], reader: Reader) {
  if list.last()?.joiner != :and_also { return }
  joined = list[(list.find_last_where(listed => listed.joiner == :fresh_start) else 0)..]
  names_place = joined.any(listed => {
    listed.group.conditions.any(
      condition => condition is :in_wings(_) | :on_floors(_) | :floor(_, _)
    )
  })

  if names_place and joined.any(listed => listed.group.conditions.is_empty()) {
    fail reader.problem_from(
      joined[0].first,
      "This takes in every flat of the society. Write just the wing or the floor, as in “wing A” or “the ground floor”, to mean all that's there.",
    )
  }
}

// Brackets

const unclear_brackets = "These brackets can't be followed. Put “plus” between separate groups of flats, and all who pay before any “except”."

// The grammar ignores brackets, so it would miss what they do in "wing A (shops and rented flats)".
pub fn refuse_straddled_bracket(reader: Reader, first: Int) {
  if reader.straddles_bracket(first) { fail reader.problem_from(first, unclear_brackets) }
}

// The two wings in "shops (wing A) and wing B" aren't one list.
pub fn refuse_broken_condition(reader: Reader, first: Int) {
  if reader.text_of(reader.span_from(first)).has(')') {
    fail reader.problem_from(first, unclear_brackets)
  }

  refuse_straddled_bracket(reader, first)
}

// The conditions of a group

// A flat has to meet all of a group's conditions, so "or" can't come between two of them.
pub fn refuse_narrowing_or(reader: Reader, first: Int) {
  if reader.peek(-1) == "or" {
    fail reader.problem_from(first, "Name the flats again after “or”.")
  }
}

// In "B-101 and B-202 (rented)", the last word may be meant for just the second flat.
pub fn refuse_stray_flat(group: Group, reader: Reader, first: Int, flats: [Flat]) {
  if group.stray_flat(flats) is some(stray) {
    fail reader.problem_from(
      first,
      "{stray.name} is named, but the rest of this leaves it out. List flats by their numbers alone, with “and”.",
    )
  }
}

// In "shops in wing A and wing B ground floor flats", the wings are narrowed both before and after,
// so each may have words of its own. `follows_kind` says that "by shops" came just before the
// group.
pub fn refuse_two_wings(stated: [StatedCondition], reader: Reader, follows_kind: Bool) {
  if not (stated.last() is some(last) and narrows_wings(last.condition)) { return }
  at = stated.find_last_where(one => one.condition is :in_wings(_)) else return
  is_narrowed_before = follows_kind or stated[..at].any(one => narrows_wings(one.condition))
  wings = stated[at]
  if is_narrowed_before and repeats_wing(reader.tokens[wings.first..wings.end]) {
    fail Reader { ..reader, at: wings.end }.problem_from(
      wings.first,
      "Write “plus” between these wings if each has its own floors or flats. If all of it is meant for both, put it like “wings A and B”.",
    )
  }
}

fn narrows_wings(condition: Condition) -> Bool {
  condition is :on_floors(_) | :floor(_, _) | :having(_) | :lacking(_)
}

// Unlike "wings A and B", "wing A and wing B" may be where one group ends and the next begins.
fn repeats_wing(tokens: [Token]) -> Bool {
  words = tokens.map(token => singular(token.text))
  first = words.find("wing") else return false
  last = words.find_last_where(word => word == "wing") else return false
  words[first..last].any(word => word is "and" | "&")
}

// Counts and features

// The 4 in "all 4 floors" isn't the 4th. This looks at the start of a condition, so it never meets
// the number that ends a list or a range.
pub fn refuse_count(take reader: Reader, flats: [Flat]) {
  while reader.accept("from|the|floors") {}

  if reader.is_at(:number) and not follows_label(reader) and precedes_things(reader, flats) {
    fail reader.problem(
      "This number may be a count. Leave it out, as in “all flats” or “wing B”, or say which you mean, as in “flat 3” or “floors 1 to 4”."
    )
  }
}

// As in "shop 2", "wing-2" or "flat (2)", but not "per flat (2 BHK)".
fn follows_label(reader: Reader) -> Bool {
  label = reader.peek(if reader.peek(-1) == "-" { -2 } else { -1 })
  begins_aside = reader.had_bracket('(', reader.at) and not reader.had_bracket(')', reader.at + 1)
  label is "flat" | "shop" | "floor" | "wing" and not begins_aside
}

// Only nouns can be counted, so this lacks the "all" and "everybody" of `everyone`. "2 floor" is
// the 2nd floor.
const countable = "floors|{several_flats}|{one_flat}"

// As in "2 shops" or "2-BHK", but not "2 (shop)" or "2 - shop".
fn precedes_things(reader: Reader, flats: [Flat]) -> Bool {
  var ahead = Reader { ..reader, at: reader.at + 1 }
  if reader.line[reader.tokens[reader.at].end..].starts_with("-") { ahead.accept("-") }
  if ahead.had_bracket('(', ahead.at) { return false }
  ahead.sees(countable)
    or (ahead.feature() is some(feature) and flats.any(flat => flat.features.has(feature)))
}

// "Parking spaces" can't stand for the flats that pay if one of them has two, since it may be meant
// to pay twice.
pub fn refuse_things_as_payers(feature: Str, reader: Reader, first: Int, flats: [Flat]) {
  if not reader.sees(everyone) and flats.any(flat => flat.count(feature) > 1) {
    things: Text = if feature == parking { parking } else { reader.peek(-1) }
    fail reader.problem_from(
      first,
      "To count every {Measure.feature(feature).unit()}, write “shared by {things}”. "
        + "To count each flat once, write “among flats with {things}”.",
    )
  }
}

// "Flats with parking and shops" could be one kind of flat or two.
pub fn refuse_second_feature(reader: Reader, flats: [Flat]) {
  var ahead = copy reader
  if ahead.accept(joiners)
      and ahead.feature() is some(next)
      and not ahead.sees(everyone)
      and flats.any(flat => flat.features.has(next)) {
    fail ahead.problem_from(
      reader.at,
      "Write “and with {next}” to need both, or “plus {next}” to add those flats.",
    )
  }
}

// Floors

// In "above the ground and first floors", the first floor isn't a group of its own.
pub fn refuse_second_floor(
  comparison: Comparison,
  floor: Floor,
  reader: Reader,
  first: Int,
  flats: [Flat],
) {
  var ahead = copy reader
  if ahead.accept(joiners) and read_floor_list(edit ahead, flats) is some(others) {
    adds_nothing = is_past_groups(ahead) and others.all(other => comparison.holds(other, floor))
    if adds_nothing or reader.peek(-1) == "ground" {
      fail ahead.problem_from(first, "Give just one floor here, as in “above the 1st floor”.")
    }
  }
}

// A number that has been read as a floor may be a flat, as in "flat 3 and the ground floor".
pub fn refuse_flat_as_floor(mention: FloorMention, reader: Reader, flats: [Flat]) {
  number = reader.tokens[mention.number_at].text
  if mention.follows_floor and number.size < 3 { return }
  if flats.any(flat => flat.name == number) {
    fail Reader { ..reader, at: mention.number_at }.problem(
      "{number} could be a flat or a floor. Put “plus” between flats and floors, and write floors like “2nd”."
    )
  }
}

// "Between the 1st and 4th floors" may be just those two, or all from one to the other. This and
// the next take a reader that's at the start of who pays, and sentence.stet calls them.
pub fn refuse_between_floors(reader: Reader) fails Problem {
  for at in reader.at..reader.tokens.size {
    if reader.tokens[at].text != "between" { continue }
    var ahead = Reader { ..reader, at: at + 1 }
    one = read_floor_mention(edit ahead, false) else continue
    if not ahead.accept(", and|and|&") { continue }
    ahead.accept("on")
    other = read_floor_mention(edit ahead, one.follows_floor) else continue

    // Bare numbers, as in "between 1 and 4", are flats.
    is_in_digits = ahead.tokens[other.number_at].text.to_int() is not none
    if other.follows_floor or other.precedes_floor or not is_in_digits {
      fail ahead.problem_from(
        at,
        "Write “among floors {one.floor} to {other.floor}” to take in the floors between them, "
          + "or “among floors {one.floor} and {other.floor}” for just those two.",
      )
    }
  }
}

// In "shared from the 1st floor", the money may come from that floor, or from there upwards.
pub fn refuse_unclear_from(take reader: Reader, payers: Payers) {
  if reader.peek(-1) != "from" { return }
  first = reader.at - 1
  reader.accept("the")
  if reader.floor() is some(1..=99)
      and not reader.sees("flats|only")
      and payers.included.first()?.conditions.first() is some(:on_floors([_])) {
    fail reader.problem_from(
      first,
      "Write “on” for just this floor, or add “upwards” for those above it too.",
    )
  }
}

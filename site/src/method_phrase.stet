// Reads how an expense is shared: "shared equally", "by area" or "per parking space".
import ./flat { Flat, Measure, parking }
import ./flat_line { read_flat_number }
import ./nouns { singular }
import ./payers_phrase { read_feature }
import ./reader { Reader, square_feet }
import ./words { among, equally, except, in_proportion, one_flat, per, several_flats, verbs }

const areas = "area|carpet area|floor area|size"
const rate_openings = "each|{per}|/"

// "Split AC repairs" is a name, so it's what comes next that makes a word the verb.
pub fn is_at_verb(reader: Reader) -> Bool {
  if not reader.sees(verbs) { return false }
  next = Reader { ..reader, at: reader.at + 1 }
  next.is_done() or next.sees(equally) or next.sees(in_proportion) or next.sees(among)
}

pub fn is_at_rate(reader: Reader) -> Bool { reader.sees(rate_openings) }

// Reads "each", "per flat", "per tap" or "/sq ft".
pub fn read_rate(edit reader: Reader, flats: [Flat]) -> Measure {
  if reader.accept("each") { return :flats }
  reader.accept(rate_openings)

  // In "per rented flat", the last two words are left to say who pays.
  is_kind_of_flat = reader.peek(1) == "flat" and not reader.had_bracket('(', reader.at + 1)
  if reader.accept(one_flat) or is_kind_of_flat { return :flats }
  if reader.accept(square_feet) { :area } else { :feature(read_feature(edit reader, flats)) }
}

// Reads "equally", "by area" or "by taps". In "by wing B" the words say who pays, and are left.
pub fn read_basis(edit reader: Reader, flats: [Flat]) -> Measure? {
  if reader.accept(equally) { return :flats }
  var ahead = copy reader
  if not ahead.accept(in_proportion) { return none }
  ahead.accept("the number of|number of|their")
  measure: Measure = if ahead.accept(areas) or ahead.accept(square_feet) {
    :area
  } else {
    :feature(read_feature(edit ahead, flats) catch _ { return none })
  }

  if ends_kind_of_flat(ahead) { return none }

  // "By shops, wing A and B-101" may be a list of who pays. Nobody would say that of taps.
  next = Reader { ..ahead, at: ahead.at + 1 }
  if measure is :feature(feature)
      and flats.all(flat => flat.count(feature) <= 1)
      and ahead.sees(",")
      and not (next.is_done() or next.sees(among) or next.sees(except) or next.sees("in|on")) {
    fail next.problem_from(
      reader.at,
      "Write “among” in place of “by” if this is a list of who pays, or else in place of the comma.",
    )
  }

  reader.at = ahead.at
  measure
}

// Whether the next word is the "flats" of "rented flats", and not the start of something new. A
// singular can begin who pays, as in "by taps flat B-101", so "flat" counts only if no flat's
// number follows it, and "household" never does.
fn ends_kind_of_flat(reader: Reader) -> Bool {
  not reader.had_bracket('(', reader.at)
    and (reader.sees(several_flats)
      or (reader.sees("flat") and read_flat_number(reader.peek(1)) is none))
}

// Where each "by shops" or the like ends. Such a word is read as the measure, but no flat has more
// than one, so it says who pays too.
pub fn kind_ends(reader: Reader, flats: [Flat]) -> List<Int> {
  var ends = List<Int>()
  for at in 1..reader.tokens.size {
    if reader.tokens[at - 1].text != "by" { continue }
    feature = singular(reader.tokens[at].text)
    if feature != parking and flats.map(flat => flat.count(feature)).max() == 1 {
      ends.push(at + 1)
    }
  }

  ends
}

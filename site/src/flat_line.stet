// Reads one line of the list of flats, such as "A-101 Kulkarni, 650 sq ft, 1 parking, rented".
import unicode
import ./flat { Extent, Flat, Floor, parking }
import ./reader { Mark, Problem, Reader, Role, Span, square_feet }
import ./tokens { Token, leading_letters }

pub data FlatNumber { wing: Text, door: Text }

// Reads "A-101", "a/101", "A101", "B-G2" or "101".
pub fn read_flat_number(word: Str) -> FlatNumber? {
  text = word.upper_ascii().replace("/", "-")
  digits_at = try text.bytes.find_where(byte => byte.is_digit())
  if text.cut_last('-') is (wing, some(door)) { return FlatNumber { wing, door } }
  if is_ground_door(text) { return FlatNumber { wing: "", door: text } }
  FlatNumber { wing: text[..digits_at], door: text[digits_at..] }
}

fn is_ground_door(door: Str) -> Bool { door.starts_with("G") and door.size <= 3 }

pub fn FlatNumber.name(self) -> Text {
  if @wing.is_empty() { @door } else { "{@wing}-{@door}" }
}

// 1203 is on the 12th floor, and 001 and G1 are on the ground. Flat 7 could be anywhere.
fn FlatNumber.floor(self) -> Floor? {
  if is_ground_door(@door) { return 0 }
  digits = @door.bytes.find_where(byte => not byte.is_digit()) else @door.size
  if digits < 3 { return none }
  Floor.of(try @door[..digits - 2].to_int())
}

// What the line has said so far, after the flat's number.
type Details {
  household: Text = "",
  // Each word that's the whole of the household's name, or of a part of it between commas.
  lone_words: List<Token> = [],
  wing: Text? = none,
  floor: Floor? = none,
  area: Extent? = none,
  features: Map<Text, Extent> = Map(),
}

pub fn read_flat(line: Str, edit marks: List<Mark>) -> Flat fails Problem {
  var reader = Reader(line)
  written = read_flat_number(reader.peek())
    else fail reader.problem("Begin with the flat's number, such as A-101.")
  refuse_joined_number(reader)
  reader.at += 1
  number_span = reader.span_from(0)
  marks.push(Mark { role: :title, span: number_span })

  details = read_details(edit reader, edit marks)
  number = FlatNumber { ..written, wing: details.wing else written.wing }
  if written.wing != "" and written.wing != number.wing {
    fail Problem { message: "{written.name()} can't be in wing {number.wing}.", span: number_span }
  }

  if number.is_odd() or (number.wing == "" and hints_at_wing(reader)) {
    fail Problem {
      message: "Write the wing and then one door, as in A-101, A-101A or A-G1.",
      span: number_span,
    }
  }

  name = number.name()
  area = details.area else fail lacks(name, "an area, such as “650 sq ft”", number_span)
  floor = details.floor
    else (number.floor() else fail lacks(name, "a floor, such as “2nd floor”", number_span))
  details.refuse_detail_as_name()
  Flat {
    name,
    wing: number.wing,
    floor,
    area,
    household: details.household,
    features: details.features,
  }
}

// All that comes before a number's last dash is read as its wing. "B-1" may be one, but "A-101",
// "A-G1", "A-G" and "•A" can't be.
fn FlatNumber.is_odd(self) -> Bool {
  count_doors(@wing) > 0
    or (@wing.cut_last('-') is (_, some(last)) and is_ground_door(last))
    or @name().chars.any(char => char != '-' and unicode.is_punctuation_or_symbol(char))
}

// In "101-B Shah" or "101, B wing", the wing would pass for part of the household's name.
fn hints_at_wing(reader: Reader) -> Bool {
  if reader.tokens.any(token => token.text == "wing") { return true }
  [door, sign, next, ..] = reader.tokens[..] else return false
  is_initial = reader.line[next.end..].first_chars(1) is "." | "'" | "’"
  sign.text is "-" | "/"
    and next.start == door.end + 1
    and leading_letters(next.text).size == 1
    and not is_initial
}

// Whether "A-101/102" is one flat or two is for the society to say.
fn refuse_joined_number(reader: Reader) {
  var ahead = Reader { ..reader, at: 1 }
  if count_doors(reader.peek()) == 1 { accept_second_door(edit ahead) }
  if ahead.tokens[..ahead.at].sum(token => count_doors(token.text)) > 1 {
    fail ahead.problem_from(0, "This joins two flats. List it under one number, or on two lines.")
  }
}

// Steps over "& 102", "/ A-102" or "+ A 102".
fn accept_second_door(edit reader: Reader) {
  first = reader.tokens[reader.at - 1]
  var has_joiner = false
  while reader.accept("/|-|–|&|+") {
    has_joiner = true
    if reader.is_at(:word) and reader.peek().size == 1 { reader.at += 1 }
  }

  second = reader.tokens.get(reader.at) else return

  // "101A/102" is cut after its 101, so the joiner is inside the second token.
  is_joined = has_joiner or second.start == first.end

  // A dash can also lead to a name or an area, as in "A-001 - Cafe247" or "A-101 - 650 sq ft".
  wing = leading_letters(second.text)
  is_name = wing.size > 2 and wing != leading_letters(first.text)
  is_area = Reader { ..reader, at: reader.at + 1 }.sees(square_feet)
  if is_joined and not is_name and not is_area { reader.at += 1 }
}

// A door has three digits or more, so there's one in "A1-101" and there are two in "A-101/102".
fn count_doors(word: Str) -> Int {
  word.split_in(ascii_set("-/")).count(part => part.bytes.count(byte => byte.is_digit()) >= 3)
}

fn lacks(name: Str, what: Str, span: Span) -> Problem {
  Problem { message: "Flat {name} needs a comma and then {what}.", span }
}

// What a detail may be, going by where it is. The order is a spreadsheet's: flat, name, area and
// parking.
type Place =
  | name          // Words here are the household's name, if it has none yet.
  | area          // A number here needs no unit.
  | parking       // Nor does one here.
  | parking_cell  // Nothing but the parking can be here, so "Yes" will do.
  | free

// A pasted row has tabs between its cells, and a cell can hold several details with commas between
// them. So the parking's cell is found by tabs alone, and any other place by counting details.
table place_of(separator: Str, cell: Int, detail: Int) -> Place {
  "\t" | 4 | _ => :parking_cell
  _    | _ | 2 => :name
  _    | _ | 3 => :area
  _    | _ | 4 => :parking
  _    | _ | _ => :free
}

fn is_at_end_of_detail(reader: Reader) -> Bool { reader.peek() is "" | "," | "\t" }

fn read_details(edit reader: Reader, edit marks: List<Mark>) -> Details {
  var details = Details {}, cell_number = 1, detail_number = 1
  details.read_household(edit reader)
  while not reader.is_done() {
    if not is_at_end_of_detail(reader) {
      fail reader.problem("Put a comma before this. Each detail is like “2 parking” or “rented”.")
    }

    separator = reader.peek()
    reader.at += 1
    cell_number += Int(separator == "\t")
    detail_number += 1
    if is_at_end_of_detail(reader) { continue }
    place = place_of(separator, cell_number, detail_number)
    if place == :name and details.household == "" and is_at_household(reader) {
      details.read_household(edit reader)
      continue
    }

    first = reader.at
    detail = read_detail(edit reader, place)
    if not details.add(detail) {
      fail reader.problem_from(first, "This line has already given that. Keep just one of them.")
    }

    reader.mark(detail.role(), first, edit marks)
  }

  details
}

fn is_at_household(reader: Reader) -> Bool {
  var ahead = copy reader
  reader.is_at(:word) and not reader.sees("wing|no|parking") and ahead.floor() is none
}

fn Details.read_household(edit self, edit reader: Reader) {
  // In a pasted row the name has a cell of its own, and a comma there is part of it.
  is_cell = reader.peek(-1) == "\t" and reader.tokens.count(token => token.text == "\t") >= 2
  reader.accept(":|-|–")
  first = reader.at
  while not is_at_end_of_detail(reader) or (is_cell and reader.peek() == ",") {
    if reader.sees("parking|floor") or reader.sees(square_feet) {
      fail reader.problem(
        if is_cell {
          "Move this detail out of the name's cell."
        } else {
          "Put a comma between the household's name and this."
        }
      )
    }

    begins_part = reader.at == first or reader.peek(-1) == ","
    reader.at += 1
    if begins_part and is_at_end_of_detail(reader) {
      @lone_words.push(reader.tokens[reader.at - 1])
    }
  }

  if reader.at > first { @household = reader.text_of(reader.span_from(first)) }
}

// A flat that's only named "shop" would still pay under "except shops".
fn Details.refuse_detail_as_name(self) {
  for word in @lone_words {
    if word.text is "shop" | "rented" and not @features.has(word.text) {
      fail Problem {
        message: "Put “{word.text}” at the end of the line, after a comma. Here it's read as the household's name.",
        span: Span { start: word.start, end: word.end },
      }
    }
  }
}

type Detail = floor(Floor) | wing(Text) | area(Extent) | feature(name: Text, count: Extent)

fn Detail.role(self) -> Role {
  match self {
    :floor(_) | :wing(_) => :payers
    :area(_) => :amount
    :feature(_, _) => :method
  }
}

// Returns false if the line has already given it.
fn Details.add(edit self, detail: Detail) -> Bool {
  match detail {
    :floor(floor) => replace(edit @floor, floor) is none
    :wing(wing) => replace(edit @wing, wing) is none
    :area(area) => replace(edit @area, area) is none
    :feature(name, count) => {
      is_new = not @features.has(name)
      @features[name] = count
      is_new
    }
  }
}

fn read_detail(edit reader: Reader, place: Place) -> Detail {
  if place == :parking_cell { return :feature(parking, read_parking_cell(edit reader)) }
  if reader.floor() is some(floor) { return :floor(floor) }
  if read_wing(edit reader) is some(wing) { return :wing(wing) }

  first = reader.at
  count = read_count(edit reader) else return :feature(read_feature_name(edit reader), 1)
  is_bare = is_at_end_of_detail(reader)
  if reader.accept(square_feet) or (is_bare and place == :area) {
    if count == 0 {
      fail reader.problem_from(first, "A flat's area has to be more than 0.")
    }

    return :area(count)
  }

  if is_bare and place == :parking { return :feature(parking, count) }
  :feature(read_feature_name(edit reader), count)
}

fn read_wing(edit reader: Reader) -> Text? {
  first = reader.at
  if not reader.accept("wing") { return none }
  if is_at_end_of_detail(reader) { fail reader.problem_from(first, "Say which wing.") }
  reader.at += 1
  reader.peek(-1).upper_ascii()
}

// Reads a number, or the "no" of "no parking".
fn read_count(edit reader: Reader) -> Extent? {
  if reader.accept("no") { return 0 }
  if reader.is_at(:number) { reader.extent() } else { none }
}

fn read_feature_name(edit reader: Reader) -> Text {
  reader.feature() else fail reader.problem("Say what this is, as in “650 sq ft” or “2 parking”.")
}

// Anywhere else, an unknown word is a feature of its own. Here that would lose the flat's parking.
fn read_parking_cell(edit reader: Reader) -> Extent {
  first = reader.at
  if reader.peek(1) is "" | "\t" {
    if reader.accept("yes|y") { return 1 }
    if reader.accept("no|n|nil|-") { return 0 }
  }

  if read_count(edit reader) is some(spaces) {
    is_parking = is_at_end_of_detail(reader) or reader.feature() == parking
    if is_parking and is_at_end_of_detail(reader) { return spaces }
  }

  while reader.peek() is not ("" | "\t") { reader.at += 1 }

  fail reader.problem_from(first, "Give the number of parking spaces here, such as 0, 1 or 2.")
}

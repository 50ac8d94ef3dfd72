// Steps through the tokens of a line, and reads the pieces that flats and expenses have in common.
import ./flat { Extent, Floor, Quantity, parking }
import ./money
import ./nouns { singular }
import ./tokens { Token, tokenize }

// A part of a line, in bytes.
pub data Span { start: Int, end: Int }

pub data Problem { message: Text, span: Span }

// What a part of a line was understood to be, which the editor shows by color.
pub type Role = title | amount | method | payers | cap | mistake
pub data Mark { role: Role, span: Span }

// To look ahead, copy the reader. Its tokens are frozen so that the copies share them.
pub data Reader { line: Text, tokens: Frozen<List<Token>>, at: Int = 0 }

pub fn Reader.new(line: Str) -> Reader { Reader { line, tokens: Frozen.of(tokenize(line)) } }

pub fn Reader.is_done(self) -> Bool { @at >= @tokens.size }

// The text of the next token, which is empty at the end of the line.
pub fn Reader.peek(self, ahead: Int = 0) -> Text { @tokens.get(@at + ahead)?.text else "" }

pub fn Reader.is_at(self, kind: tokens.Kind) -> Bool {
  not @is_done() and @tokens[@at].kind == kind
}

// Steps over the first of the phrases that comes next. They're written as in "except|other than".
pub fn Reader.accept(edit self, phrases: Str) -> ignorable Bool {
  size = @phrase_size(phrases)
  @at += size
  size > 0
}

pub fn Reader.sees(self, phrases: Str) -> Bool { @phrase_size(phrases) > 0 }

fn Reader.phrase_size(self, phrases: Str) -> Int {
  if @is_done() or not phrases.contains(@peek()) { return 0 }
  for phrase in phrases.split('|') {
    words = phrase.words().list()
    var matched = 0
    while matched < words.size and @peek(matched) == words[matched] { matched += 1 }
    if matched == words.size { return matched }
  }

  0
}

pub fn Reader.cut_off(edit self, end: Int) {
  kept: List<Token> = @tokens[..end]
  @tokens = Frozen.of(kept)
}

pub fn Reader.drop_brackets_ahead(edit self) {
  ahead = @tokens[@at..].filter(token => token.text is not ("(" | ")"))
  @tokens = Frozen.of(@tokens[..@at] + ahead)
}

// Whether that bracket was dropped from just before the token at `at`.
pub fn Reader.had_bracket(self, bracket: u8, at: Int) -> Bool {
  (start, end) = (@tokens.get(at - 1)?.end else 0, @tokens.get(at)?.start else @line.size)
  @line[start..end].has(bracket)
}

// Whether the words since `first` take in part of what's in a pair of brackets, and more besides.
pub fn Reader.straddles_bracket(self, first: Int) -> Bool {
  var depth = 0, lowest = 0
  for byte in @text_of(@span_from(first)).bytes {
    depth += Int(byte == '(') - Int(byte == ')')
    lowest = min(lowest, depth)
  }

  (lowest < 0 and not @had_bracket('(', first)) or (depth > lowest and not @had_bracket(')', @at))
}

// The part of the line that has been read since the token at `first`.
pub fn Reader.span_from(self, first: Int) -> Span {
  Span { start: @tokens[first].start, end: @tokens[@at - 1].end }
}

// Gives a role to what has been read since the token at `first`, if anything has.
pub fn Reader.mark(self, role: Role, first: Int, edit marks: List<Mark>) {
  if @at > first { marks.push(Mark { role, span: @span_from(first) }) }
}

pub fn Reader.text_of(self, span: Span) -> Text { @line[span.start..span.end] }

// The line up to the next token.
pub fn Reader.text_before(self) -> Str { @line[..@tokens[@at].start] }

// Blames the next token, or the last one if there are no more.
pub fn Reader.problem(self, message: Str) -> Problem {
  token = @tokens.get(min(@at, @tokens.size - 1))
  Problem { message, span: Span { start: token?.start else 0, end: token?.end else @line.size } }
}

pub fn Reader.problem_from(self, first: Int, message: Str) -> Problem {
  Problem { message, span: @span_from(first) }
}

// Reads a number that has up to two decimal places, and returns it in hundredths.
pub fn Reader.hundredths(edit self) -> Int {
  text = @peek()
  if not @is_at(:number) { fail @problem("A number is needed here.") }

  // A stray comma may well be a missing digit, so "48,50" isn't taken for 4850.
  digits = text.replace(",", "")
  if text != digits and text != money.with_indian_commas(digits) and text != digits.with_commas() {
    fail @problem("Check the commas in {text}.")
  }

  // "₹.50" is often written for ₹50, and "48.500" may be a slip for 48,500.
  unreadable =
    @problem("{text} can't be read. Write it like 0.75 or 1,250.50, with two decimals at most.")
  if digits.cut('.') is (whole, some(decimals)) and (whole == "" or decimals.size > 2) {
    fail unreadable
  }

  number = Quantity.read(digits) else fail unreadable
  @at += 1
  number.units
}

pub fn Reader.extent(edit self) -> Extent {
  quantity = Quantity.units(@hundredths())
  Extent.of(quantity) else fail @problem_from(@at - 1, "An area or a count can't be over 1,00,000.")
}

pub const square_feet = "sq ft|sqft|sft|sq feet|square feet|square foot"

// Reads a word such as "taps" or "parking spaces", and returns the singular that it's kept under.
pub fn Reader.feature(edit self) -> Text? {
  if @accept("car parking|parking|parkings") {
    @accept("space|spaces|slot|slots|spot|spots")
    return parking
  }

  if not @is_at(:word) { return none }
  @at += 1
  singular(@peek(-1))
}

const floor_words: List<Text> = [
  "ground", "first", "second", "third", "fourth", "fifth", "sixth", "seventh", "eighth", "ninth",
  "tenth",
]

// Reads "ground", "third", "3rd" or "3".
pub fn Reader.floor_number(edit self) -> Floor? {
  floor = try Floor.of(floor_words.find(@peek()) else try @peek().to_int())
  @at += 1
  @accept("st|nd|rd|th")
  floor
}

// Reads "floor 3", "3rd floor" or "ground". If it's none of those, nothing is stepped over.
pub fn Reader.floor(edit self) -> Floor? {
  first = @at
  is_floor = @accept("floor") or @sees("ground")
  if @floor_number() is some(floor) and (@accept("floor") or is_floor) { return floor }
  @at = first
  none
}

// A blank line or a heading. The space is needed, so that "#2 lift ₹900" isn't passed over.
pub fn is_remark(line: Str) -> Bool {
  // Nothing else is passed over: a remark is all spaces, or begins with a "#" that stands alone.
  claim if result and line.bytes.find_where(byte => not byte.is_space()) is some(first) {
    line[first] == '#' and (first + 1 == line.size or line[first + 1].is_space())
  }

  trimmed = line.trim()
  trimmed == "" or trimmed == "#" or trimmed.starts_with("# ")
}

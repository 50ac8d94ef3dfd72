// Judges an expense's name. A name never decides who pays, but it can show that the rest of its
// sentence isn't what was meant.
import ./flat { Flat }
import ./flat_line { read_flat_number }
import ./nouns { singular }
import ./payers { Payers }
import ./reader { Problem, Reader, Span }
import ./tokens { leading_letters, tokenize, unjoined }
import ./words { except }

// The text is empty until a name has been read.
pub data Title { text: Text = "", span: Span = Span { start: 0, end: 0 } }

fn Title.problem(self, message: Str) -> Problem { Problem { message, span: @span } }

pub fn Title.refuse_account_name(self) {
  if belongs_in_accounts(@text) {
    fail @problem(
      "Payments, credits and arrears go in Accounts, as in “A-101 paid ₹500”. If this is a charge, say in its name what it's for."
    )
  }
}

// This is for a sentence that doesn't say who pays. If its name has an exception, it's left to
// `refuse_unsuited`, which has more to say.
pub fn Title.refuse_if_for_some(self, reader: Reader, flats: [Flat]) {
  if names_some_flats(@text, flats) and not excepts_flats(@text, flats) {
    fail reader.problem(
      "The name points to some of the flats, so add who pays, as in “among wing B” or “among all flats”."
    )
  }
}

// If the title mentions a wing, the payers name a wing or a flat, or are everyone. If it excepts
// some flats, so do they.
pub spec fn suits_title(payers: Payers, title: Str, flats: [Flat]) -> Bool {
  (not mentions_wing(title, flats) or payers.names_wing_or_flat() or payers == Payers {})
    and (not excepts_flats(title, flats) or not payers.excepted.is_empty())
}

// The words for who pays go from the token at `first` up to the reader, unless they're unsaid.
pub fn Title.refuse_unsuited(self, payers: Payers, reader: Reader, first: Int?, flats: [Flat]) {
  claim if succeeds { suits_title(payers, @text, flats) }

  if payers.excepted.is_empty() and excepts_flats(@text, flats) {
    fail @problem(
      "An exception in the name lets no flat off. Put the exception after who pays, as in “among all flats except shops”, or reword the name."
    )
  }

  says_everyone = payers == Payers {} and first is not none
  if mentions_wing(@text, flats) and not payers.names_wing_or_flat() and not says_everyone {
    message = "The name mentions a wing, so say which wing pays, as in “among wing B”, or write just “among all flats”."
    fail if first is some(at) { reader.problem_from(at, message) } else { reader.problem(message) }
  }
}

// The flag for a sentence that has no way of sharing. A "per" in its name may be a rate that's out
// of place, or may not, as in "Painting as per AGM".
pub fn Title.ask_for_method(self, reader: Reader) -> Problem {
  if not words_of(@text, :at_joins).has("per") {
    return reader.problem("Say how it's shared: “shared equally”, “shared by area” or “per flat”.")
  }

  @problem(
    "Put “per …” after the amount, as in “₹3.50 per sq ft” or “₹500 per flat”. If the amount is a total, add “shared equally” or the like."
  )
}

// A dash or a slash may part two words, or be inside a flat's number. So each question below says
// where it has a name cut.
type Cut =
  | as_written        // "A-101", "A/101" and "shops/offices" are a word each, as in any line.
  | at_slashes        // "A-101/A-102" is two words.
  | at_joins          // So are "Credit/refund" and "per-flat".
  | at_all_but_ascii  // A word is a run of ASCII letters and digits, so "Wing2" is just one.

// These are in lower case, and leave out the signs.
fn words_of(title: Str, cut: Cut) -> List<Text> {
  parted: Text = match cut {
    :as_written => title
    :at_slashes => title.replace("/", " ")
    :at_joins => unjoined(title)
    :at_all_but_ascii => return ascii_words(title)
  }

  tokenize(parted).filter_map(token => if token.kind == :sign { none } else { token.text })
}

fn ascii_words(title: Str) -> List<Text> {
  plain =
    title.lower_ascii().bytes.map(byte => if byte is 'a'..='z' | '0'..='9' { byte } else { ' ' })
  plain.utf8_lossy().words().list().map(word => Text(word))
}

// "Payment received" isn't an expense, but "Payment to plumber" is.
pub fn belongs_in_accounts(title: Str) -> Bool {
  words = words_of(title, :at_joins)
  not words.is_empty() and words.all(word => {
    singular(word) is "refund" | "payment" | "paid" | "received" | "credit" | "discount" | "advance"
      | "arrear"
  })
}

// "Wing" counts by itself, or with a listed wing's name stuck to it, as in "WingB".
pub fn mentions_wing(title: Str, flats: [Flat]) -> Bool {
  words_of(title, :at_all_but_ascii).any(word => {
    (before, some(after)) = word.cut_text("wing") else return false
    word is "wing" | "wings" or flats.any(flat => flat.wing.equals_no_case_ascii(before + after))
  })
}

// "Signs for shops" does, but "Shop signs" and "Flat painting" don't.
fn names_some_flats(title: Str, flats: [Flat]) -> Bool {
  words_of(title, :as_written).any(word => {
    word is "wing" | "wings" | "floor" | "floors" | "flats" | "shops" | "except"
      or is_listed(word, flats)
  })
}

// "Excluding rented" is about some flats, but "excluding GST" isn't.
pub fn excepts_flats(title: Str, flats: [Flat]) -> Bool {
  rest = after_except(title) else return false
  mentions_wing(rest, flats) or [Cut.as_written, Cut.at_slashes, Cut.at_joins].any(cut => {
    words_of(rest, cut).any(word => is_about_flats(word, flats))
  })
}

fn after_except(title: Str) -> Text? {
  var reader = Reader(unjoined(title))
  while not reader.accept(except) {
    if reader.is_done() { return none }
    reader.at += 1
  }

  title[reader.tokens[reader.at - 1].end..]
}

fn is_about_flats(word: Str, flats: [Flat]) -> Bool {
  feature = singular(word)
  singular(leading_letters(word)) is "floor" | "flat"
    or is_listed(word, flats)
    or flats.any(flat => flat.features.has(feature))
}

fn is_listed(number: Str, flats: [Flat]) -> Bool {
  name = read_flat_number(number)?.name() else return false
  flats.any(flat => flat.name == name)
}

// Reads an expense, such as "Lift repairs ₹48,500 shared equally among wing B".
import ./amount_phrase { ask_for_rupees, currency, currency_after, read_amount, skim_amount }
import ./arithmetic { refuse_sum }
import ./cap_phrase { cut_off_cap, read_cap, refuse_stray_cap }
import ./flat { Flat, Measure, parking }
import ./flat_line { read_number }
import ./money { Amount }
import ./nouns { singular }
import ./payers { Payers }
import ./payers_doubts { refuse_between_floors, refuse_unclear_from }
import ./payers_phrase { read_feature, read_payers }
import ./reader { Mark, Problem, Reader, square_feet }
import ./sharing { Method, Rule }
import ./title { Title, belongs_in_accounts, suits_title }
import ./words { equally, everyone, except, in_proportion, one_flat, several_flats }

// What has been understood so far, which is worth showing even if the rest can't be read.
pub data Gist {
  title: Title = Title {},
  // This is none for a rate, whose total isn't in the sentence.
  total: Amount? = none,
  payers: Payers? = none,
  marks: List<Mark> = [],
}

const verbs = "shared|split|divided"
const per = "per|for each|for every"
const among = "among|amongst|between|across|for|from|to|paid by|charged to"
const areas = "area|carpet area|floor area|size"
const links = ":|(|,|=|-|–|—|of|at|is|are|to be|charged"

pub fn read_sentence(line: Str, flats: [Flat], edit gist: Gist) -> Rule fails Problem {
  // A misspelt name can't leave a flat paying that was meant to be excepted.
  claim if succeeds { result.payers.fits(flats) }
  claim if succeeds { suits_title(result.payers, gist.title.text, flats) }
  claim if succeeds { not belongs_in_accounts(gist.title.text) }

  // Such a name comes before any other problem, since mending that wouldn't help.
  rule = read_rule(line, flats, edit gist) catch problem {
    gist.title.refuse_account_name()
    fail problem
  }

  gist.title.refuse_account_name()
  rule
}

fn read_rule(line: Str, flats: [Flat], edit gist: Gist) -> Rule fails Problem {
  claim if succeeds {
    result.payers.fits(flats) and suits_title(result.payers, gist.title.text, flats)
  }

  var reader = Reader(line.replace("\t", " "))
  gist.read_title(edit reader)
  var amount = gist.take_amount(edit reader)
  if gist.title.text == "" and reader.accept("for|on") { gist.read_title(edit reader) }
  cap_words = cut_off_cap(edit reader)
  refuse_stray_cap(cap_words?.text_before() else reader.line) catch problem {
    gist.total = none  // What was read as the amount may be that cap, or a rate.
    fail problem
  }

  if amount is none { amount = gist.take_amount_from_end(edit reader) }
  if gist.title.text == "" {
    fail reader.problem("Begin with what the expense is for, as in “Lift repairs”.")
  }

  // The rest is read even without an amount, so that its flats can already be shaded.
  no_amount = reader.problem(ask_for_rupees(:expense))
  rule = gist.read_terms(edit reader, flats) catch problem {
    fail if amount is none { no_amount } else { problem }
  }

  cap = if cap_words is some(words) { read_cap(words, edit gist.marks) } else { none }
  stated = amount else fail no_amount
  Rule { ..rule, amount: stated, cap }
}

fn Gist.read_title(edit self, edit reader: Reader) {
  first = reader.at
  var end = first
  while not reader.is_done() and not is_at_amount(reader) and not is_at_verb(reader) {
    if reader.accept(links) { continue }
    reader.at += 1
    end = reader.at
  }

  if end == first { return }
  named = Reader { ..reader, at: end }
  span = named.span_from(first)
  @title = Title { text: named.text_of(span), span }
  named.mark(:title, first, edit @marks)
}

// "Split AC repairs" is a name, so it's what comes next that makes a word the verb.
fn is_at_verb(reader: Reader) -> Bool {
  if not reader.sees(verbs) { return false }
  next = Reader { ..reader, at: reader.at + 1 }
  next.is_done() or next.sees(equally) or next.sees(in_proportion) or next.sees(among)
}

// An amount is marked as rupees, since a bare number may be a year or a flat. If the mark comes
// after it, the verb or the rate has to follow, and no other number can come before it.
fn is_at_amount(reader: Reader) -> Bool {
  if not reader.is_at(:number) { return reader.sees(currency) }
  if reader.tokens[..reader.at].any(token => token.kind == :number) { return false }
  if continues_figures(reader) { return false }
  var next = copy reader
  if skim_amount(edit next) != :rupees { return false }
  while next.accept(currency_after) or next.accept(",") {}

  is_at_verb(next) or (next.sees(per) and not next.sees("per cent")) or next.sees("each")
}

// "INR48,500" is cut after the word "INR48", so its 500 is only the end of a number.
fn continues_figures(reader: Reader) -> Bool {
  before = reader.text_before()
  (before.ends_with(",") or before.ends_with("."))
    and before.words().list().last()?.bytes.any(byte => byte.is_digit()) == true
}

fn Gist.take_amount(edit self, edit reader: Reader) -> Amount? {
  if not is_at_amount(reader) { return none }
  first = reader.at
  amount = read_amount(edit reader, :expense)
  reader.mark(:amount, first, edit @marks)
  @total = amount
  refuse_sum(reader.line, reader.span_from(first))
  amount
}

// Reads the amount in "… among wing B: ₹48,500", and cuts it off the line.
fn Gist.take_amount_from_end(edit self, edit reader: Reader) -> Amount? {
  var ahead = copy reader, end = reader.at
  while not ahead.sees(currency) {
    if ahead.is_done() { return none }
    if ahead.accept(links) { continue }
    ahead.at += 1
    end = ahead.at
  }

  amount = @take_amount(edit ahead)
  if not ahead.is_done() {
    fail ahead.problem("Put the amount after the name, or at the very end.")
  }

  reader.cut_off(end)
  amount
}

// Reads how it's shared and who pays, in either order. The rule's amount is left at zero.
fn Gist.read_terms(edit self, edit reader: Reader, flats: [Flat]) -> Rule {
  claim if succeeds {
    result.payers.fits(flats) and suits_title(result.payers, @title.text, flats)
  }

  reader.drop_brackets_ahead()
  while reader.accept("to be") or (not reader.sees(among) and reader.accept(links)) {}

  no_method = @title.ask_for_method(reader)
  first = reader.at
  has_verb = reader.accept(verbs)
  rate = if has_verb { none } else { @read_rate(edit reader, flats) }
  var measure = if rate is none { read_basis(edit reader, flats) } else { rate }
  if rate is none { reader.accept(verbs) }  // As in "equally shared".
  reader.mark(:method, first, edit @marks)
  if not has_verb and measure is none and not reader.sees(among) { fail no_method }

  payers = @read_who(edit reader, flats)
  last = reader.at
  if measure is none { measure = read_basis(edit reader, flats) }
  reader.mark(:method, last, edit @marks)
  if not reader.is_done() { fail reader.problem("The sentence should end before this.") }

  // "₹250 charged to rented flats" could mean each or altogether, unless it names just one flat.
  names_one_flat = payers.included is [group] and group.conditions is [:named([_])]
  if not has_verb and measure is none and not names_one_flat { fail no_method }
  method: Method = if rate is none { :shared } else { :rate }
  Rule { amount: 0, method, measure: measure else :flats, payers }
}

fn Gist.read_rate(edit self, edit reader: Reader, flats: [Flat]) -> Measure? {
  is_each = reader.accept("each")
  if not is_each and not reader.accept(per) and not reader.accept("/") { return none }
  @total = none

  // In "per rented flat", the last two words are left to say who pays.
  is_kind_of_flat = reader.peek(1) == "flat" and not reader.had_bracket('(', reader.at + 1)
  if is_each or reader.accept(one_flat) or is_kind_of_flat { return :flats }
  if reader.accept(square_feet) { :area } else { :feature(read_feature(edit reader, flats)) }
}

// Reads "equally", "by area" or "by taps". In "by wing B" the words say who pays, and are left.
fn read_basis(edit reader: Reader, flats: [Flat]) -> Measure? {
  if reader.accept(equally) { return :flats }
  var ahead = copy reader
  if not ahead.accept(in_proportion) { return none }
  ahead.accept("the number of|number of|their")
  measure: Measure = if ahead.accept(areas) or ahead.accept(square_feet) {
    :area
  } else {
    :feature(read_feature(edit ahead, flats) catch _ { return none })
  }

  if ends_kind_of_flat(ahead) { return none }

  // "By shops, wing A and B-101" may be a list of who pays. Nobody would say that of taps.
  next = Reader { ..ahead, at: ahead.at + 1 }
  if measure is :feature(feature)
      and flats.all(flat => flat.count(feature) <= 1)
      and ahead.sees(",")
      and not (next.is_done() or next.sees(among) or next.sees(except) or next.sees("in|on")) {
    fail next.problem_from(
      reader.at,
      "Write “among” in place of “by” if this is a list of who pays, or else in place of the comma.",
    )
  }

  reader.at = ahead.at
  measure
}

// Whether the next word is the "flats" of "rented flats", and not the start of something new. A
// singular can begin who pays, as in "by taps flat B-101", so "flat" counts only if no flat's
// number follows it, and "household" never does.
fn ends_kind_of_flat(reader: Reader) -> Bool {
  not reader.had_bracket('(', reader.at)
    and (reader.sees(several_flats)
      or (reader.sees("flat") and read_number(reader.peek(1)) is none))
}

// Where each "by shops" or the like ends. Such a word is read as the measure, but no flat has more
// than one, so it says who pays too.
fn kind_ends(reader: Reader, flats: [Flat]) -> List<Int> {
  var ends = List<Int>()
  for at in 1..reader.tokens.size {
    if reader.tokens[at - 1].text != "by" { continue }
    feature = singular(reader.tokens[at].text)
    if feature != parking and flats.map(flat => flat.count(feature)).max() == 1 {
      ends.push(at + 1)
    }
  }

  ends
}

fn Gist.read_who(edit self, edit reader: Reader, flats: [Flat]) -> Payers {
  claim if succeeds {
    result.fits(flats) and suits_title(result, @title.text, flats)
  }

  reader.accept(",")

  // In "₹500 each flat", the last word belongs to the rate, and doesn't say that all flats pay.
  is_unsaid = reader.is_done()
    or (reader.peek(-1) == "each" and reader.sees(everyone) and reader.peek(1) is "" | "only")
  if is_unsaid { @title.refuse_if_for_some(reader, flats) }
  refuse_between_floors(reader)
  has_preposition = reader.accept(among) or reader.accept("by")
  first = reader.at
  payers = if reader.is_done() and not has_preposition {
    Payers {}
  } else {
    read_payers(edit reader, flats, kind_ends(reader, flats))
  }

  reader.mark(:payers, first, edit @marks)
  refuse_unclear_from(Reader { ..reader, at: first }, payers)
  @title.refuse_unsuited(payers, reader, if is_unsaid { none } else { first }, flats)
  @payers = payers
  payers
}

// Reads an expense, such as "Lift repairs ₹48,500 shared equally among wing B". This puts its parts
// together, and each part has a file of its own.
import ./amount_phrase { ask_for_rupees }
import ./cap_phrase { cut_off_cap, read_cap, refuse_stray_cap }
import ./expense_amount { is_at_amount, take_amount, take_amount_from_end }
import ./flat { Flat, Measure }
import ./method_phrase { is_at_rate, is_at_verb, kind_ends, read_basis, read_rate }
import ./money { Amount }
import ./payers { Payers }
import ./payers_doubts { refuse_between_floors, refuse_unclear_from }
import ./payers_phrase { read_payers }
import ./reader { Mark, Problem, Reader }
import ./sharing { Method, Rule }
import ./title { Title, belongs_in_accounts, suits_title }
import ./words { among, everyone, links, verbs }

// What has been understood so far, which is worth showing even if the rest can't be read.
pub data Gist {
  title: Title = Title {},
  // This is none for a rate, whose total isn't in the sentence.
  total: Amount? = none,
  payers: Payers? = none,
}

pub fn read_sentence(line: Str, flats: [Flat], edit gist: Gist, edit marks: List<Mark>) -> Rule
    fails Problem {
  // A misspelt name can't leave a flat paying that was meant to be excepted.
  claim if succeeds { result.payers.fits(flats) }
  claim if succeeds { suits_title(result.payers, gist.title.text, flats) }
  claim if succeeds { not belongs_in_accounts(gist.title.text) }

  // Such a name comes before any other problem, since mending that wouldn't help.
  rule = read_rule(line, flats, edit gist, edit marks) catch problem {
    gist.title.refuse_account_name()
    fail problem
  }

  gist.title.refuse_account_name()
  rule
}

// A line gets just one flag, so the order of these steps decides which it is.
fn read_rule(line: Str, flats: [Flat], edit gist: Gist, edit marks: List<Mark>) -> Rule
    fails Problem {
  claim if succeeds {
    result.payers.fits(flats) and suits_title(result.payers, gist.title.text, flats)
  }

  // 1. The name and the amount, in either order. An amount that's badly written is flagged here,
  // but one that's missing may yet be at the end.
  var reader = Reader(line.replace("\t", " "))
  gist.title = read_title(edit reader, edit marks)
  var amount = take_amount(edit reader, edit gist.total, edit marks)
  if gist.title.text == "" and reader.accept("for|on") {
    gist.title = read_title(edit reader, edit marks)
  }

  // 2. The cap is set aside, so that no later step takes its rupees for the amount. One that's out
  // of place or in other words is flagged at once, since it may have misled the first step.
  cap_words = cut_off_cap(edit reader)
  refuse_stray_cap(cap_words?.text_before() else reader.line) catch problem {
    gist.total = none  // What was read as the amount may be that cap, or a rate.
    fail problem
  }

  // 3. An amount at the end, and then a name that's missing.
  if amount is none {
    amount = take_amount_from_end(edit reader, edit gist.total, edit marks)
  }

  if gist.title.text == "" {
    fail reader.problem("Begin with what the expense is for, as in “Lift repairs”.")
  }

  // 4. How it's shared and who pays. These are read even without an amount, so that the flats can
  // already be shaded. But then the name may have ended in the wrong place, so the flag for any
  // fault here is that there's no amount.
  no_amount = reader.problem(ask_for_rupees(:expense))
  division = gist.read_division(edit reader, flats, edit marks) catch problem {
    fail if amount is none { no_amount } else { problem }
  }

  // 5. The cap's own faults, and last of all an amount that's still missing.
  cap = if cap_words is some(words) { read_cap(words, edit marks) } else { none }
  stated = amount else fail no_amount
  Division { method, measure, payers } = take division
  Rule { amount: stated, method, measure, payers, cap }
}

// The name runs up to the amount or the verb, less any links that end it.
fn read_title(edit reader: Reader, edit marks: List<Mark>) -> Title {
  first = reader.at
  var end = first
  while not reader.is_done() and not is_at_amount(reader) and not is_at_verb(reader) {
    if reader.accept(links) { continue }
    reader.at += 1
    end = reader.at
  }

  if end == first { return Title {} }
  span = Reader { ..reader, at: end }.span_from(first)
  marks.push(Mark { role: :title, span })
  Title { text: reader.text_of(span), span }
}

// How an expense is shared, and who pays.
data Division { method: Method, measure: Measure, payers: Payers }

// A total's measure can come before who pays or after, but a rate's has to come before.
fn Gist.read_division(
  edit self,
  edit reader: Reader,
  flats: [Flat],
  edit marks: List<Mark>,
) -> Division {
  claim if succeeds {
    result.payers.fits(flats) and suits_title(result.payers, @title.text, flats)
  }

  reader.drop_brackets_ahead()
  while reader.accept("to be") or (not reader.sees(among) and reader.accept(links)) {}

  no_method = @title.ask_for_method(reader)
  first = reader.at
  has_verb = reader.accept(verbs)
  method: Method = if not has_verb and is_at_rate(reader) { :rate } else { :shared }
  var measure: Measure? = none
  if method == :rate {
    @total = none
    measure = read_rate(edit reader, flats)
  } else {
    measure = read_basis(edit reader, flats)
    reader.accept(verbs)  // As in "equally shared".
  }

  reader.mark(:method, first, edit marks)
  if not has_verb and measure is none and not reader.sees(among) { fail no_method }

  payers = read_who(edit reader, @title, flats, edit marks)
  @payers = payers
  last = reader.at
  if measure is none { measure = read_basis(edit reader, flats) }
  reader.mark(:method, last, edit marks)
  if not reader.is_done() { fail reader.problem("The sentence should end before this.") }

  // "₹250 charged to rented flats" could mean each or altogether, unless it names just one flat.
  names_one_flat = payers.included is [group] and group.conditions is [:named([_])]
  if not has_verb and measure is none and not names_one_flat { fail no_method }
  Division { method, measure: measure else :flats, payers }
}

// Every flat pays, unless the sentence says otherwise.
fn read_who(edit reader: Reader, title: Title, flats: [Flat], edit marks: List<Mark>) -> Payers {
  claim if succeeds {
    result.fits(flats) and suits_title(result, title.text, flats)
  }

  reader.accept(",")

  // In "₹500 each flat", the last word belongs to the rate, and doesn't say that all flats pay.
  is_unsaid = reader.is_done()
    or (reader.peek(-1) == "each" and reader.sees(everyone) and reader.peek(1) is "" | "only")
  if is_unsaid { title.refuse_if_for_some(reader, flats) }
  refuse_between_floors(reader)

  has_preposition = reader.accept(among) or reader.accept("by")
  first = reader.at
  payers = if reader.is_done() and not has_preposition {
    Payers {}
  } else {
    read_payers(edit reader, flats, kind_ends(reader, flats))
  }

  reader.mark(:payers, first, edit marks)
  refuse_unclear_from(Reader { ..reader, at: first }, payers)
  title.refuse_unsuited(payers, reader, if is_unsaid { none } else { first }, flats)
  payers
}

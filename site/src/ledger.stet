// Turns the sentences into expenses, and the expenses into a bill for every flat.
import ./flat { Flat }
import ./line { Line, Outcome }
import ./money { Rupees, in_figures }
import ./payers { lets_a_flat_off }
import ./reader { Mark, Problem, Role, Span, is_remark }
import ./sentence { Gist, read_sentence }
import ./sharing { Rule, Split, can_be_billed, is_sound, share }
import ./title { belongs_in_accounts, excepts_flats, mentions_wing }

pub data Expense { line: Line<Split>, gist: Gist }

pub type Ledger { pub readonly flats: List<Flat>, pub readonly expenses: List<Expense> }
  claim every expense in @expenses {
    is_accounted_for(expense.line.text, expense.line.outcome, @flats)
  }
  // A line's number points to just one expense.
  claim every later, expense in @expenses {
    every earlier in 0..later { @expenses[earlier].line.number < expense.line.number }
  }

// The rule that a sentence states, if it can be read. It's for claims, which can't edit a Gist.
fn rule_in(sentence: Str, flats: [Flat]) -> Rule? {
  var gist = Gist {}, marks = List<Mark>()
  read_sentence(sentence, flats, edit gist, edit marks) catch _ { return none }
}

// An expense is flagged only if its sentence can't be read, or its rule can't be billed. Otherwise
// some flat pays it, and it's shared out fairly by the very rule that was read.
spec fn is_accounted_for(sentence: Str, outcome: Outcome<Split>, flats: [Flat]) -> Bool {
  rule = rule_in(sentence, flats) else return outcome is :flagged(_)
  :accepted(split) = outcome else return not can_be_billed(rule, flats)
  split.rule == rule
    and rule.payers.fits(flats)
    and can_be_billed(rule, flats)
    and is_sound(split, flats)
    and any flat in flats { split.rule.payers.covers(flat) }
}

// A wing's expense is only billed by a rule that names a wing or a flat, or that covers every flat.
spec fn says_which_wing(title: Str, outcome: Outcome<Split>, flats: [Flat]) -> Bool {
  :accepted(split) = outcome else return true
  payers = split.rule.payers
  not mentions_wing(title, flats)
    or payers.names_wing_or_flat()
    or every flat in flats { payers.covers(flat) }
}

// An expense whose name lets some flats off is only billed by a rule that does let a flat off.
spec fn makes_its_exception(title: Str, outcome: Outcome<Split>, flats: [Flat]) -> Bool {
  :accepted(split) = outcome else return true
  payers = split.rule.payers
  not excepts_flats(title, flats)
    or any flat in flats { payers.includes(flat) and payers.excepts(flat) }
}

pub fn Ledger.new(take flats: List<Flat>, lines: [Text]) -> Ledger {
  // No line is dropped or counted twice, whatever it says.
  claim result.expenses.map(expense => expense.line.text)
    == lines.filter(text => not is_remark(text))
  claim every expense in result.expenses { lines.get(expense.line.number) == expense.line.text }
  claim identical(result.flats, flats)

  // No flat pays for another wing's expense unless the sentence asks for that.
  claim every expense in result.expenses {
    says_which_wing(expense.gist.title.text, expense.line.outcome, flats)
  }

  claim every expense in result.expenses {
    makes_its_exception(expense.gist.title.text, expense.line.outcome, flats)
  }

  // A payment or a refund that's named as just that is never billed as a charge.
  claim every expense in result.expenses {
    expense.line.outcome is :flagged(_) or not belongs_in_accounts(expense.gist.title.text)
  }

  var expenses = List<Expense>()
  for number, sentence in lines {
    if is_remark(sentence) { continue }
    var gist = Gist {}, marks = List<Mark>()
    outcome = settle(sentence, flats, edit gist, edit marks)
    expenses.push(Expense { line: Line { number, text: sentence, marks, outcome }, gist })
  }

  Ledger { flats, expenses }
}

fn settle(sentence: Str, flats: [Flat], edit gist: Gist, edit marks: List<Mark>) -> Outcome<Split> {
  proved require gist == Gist {} and marks.is_empty()
  claim is_accounted_for(sentence, result, flats)
  claim says_which_wing(gist.title.text, result, flats)
  claim makes_its_exception(gist.title.text, result, flats)
  claim result is :flagged(_) or not belongs_in_accounts(gist.title.text)

  rule = read_sentence(sentence, flats, edit gist, edit marks) catch problem {
    return :flagged(problem)
  }

  proof lets_a_flat_off(rule.payers, flats)
  sharing = share(rule, flats)
  at_fault: Role = if sharing is :cap_too_low { :cap } else { :payers }
  message: Text = match take sharing {
    :split(split) => return :accepted(split)
    :matches_no_flat => "No flat matches this, so nobody is billed for it."
    :nothing_to_measure =>
      "None of these flats has any {rule.measure.units()}, so nobody is billed."
    :too_large => "At this rate it comes to more than ₹100 crore."
    :cap_too_low => cap_too_low(rule, flats)
  }

  blamed = marks.first_where(mark => mark.role == at_fault)
  :flagged(Problem { message, span: blamed?.span else Span { start: 0, end: sentence.size } })
}

fn cap_too_low(rule: Rule, flats: [Flat]) -> Text {
  cap = rule.cap else panic("only a cap can be too low")
  count = rule.payer_count(flats)
  "At this cap, {count.with_noun("flat", "flats")} can pay only {in_figures(Rupees(cap) * count)} of the {in_figures(rule.amount)}. Raise the cap, or lower the amount."
}

pub fn Expense.title(self) -> Text {
  if @gist.title.text == "" { "Line {@line.number + 1}" } else { @gist.title.text }
}

pub fn Expense.billed_total(self) -> Rupees {
  if @line.outcome is :accepted(split) { split.total } else { 0 }
}

spec fn Expense.share_of(self, position: Int) -> Int {
  if @line.outcome is :accepted(split) and 0 <= position < split.shares.size {
    split.shares[position].units
  } else {
    0
  }
}

spec fn Expense.is_paid_by(self, flat: Flat) -> Bool {
  @line.outcome is :accepted(split) and split.rule.weight(flat) > 0
}

pub fn Ledger.billed_total(self) -> Rupees {
  claim result.units == @expenses.sum(expense => expense.billed_total().units)

  @expenses.sum(expense => expense.billed_total())
}

pub fn Ledger.expense_on(self, line: Int) -> Expense? {
  claim every expense in @expenses {
    if expense.line.number == line { result == expense }
  }

  claim (result is none) == every expense in @expenses { expense.line.number != line }

  @expenses.first_where(expense => expense.line.number == line)
}

pub fn Ledger.flagged(self) -> List<Expense> {
  // Whatever isn't billed is among these.
  claim result == @expenses.filter(expense => expense.line.outcome is not :accepted(_))

  @expenses.filter(expense => expense.line.outcome is :flagged(_))
}

// A charge keeps the line of its rule, so that it can be traced back.
pub data Charge { key line: Int, title: Text, amount: Rupees }

pub data Bill { flat: Flat, charges: List<Charge>, total: Rupees }

pub fn Ledger.bill(self, position: Size) -> Bill {
  require position < @flats.size
  claim identical(result.flat, @flats[position])
  claim result.total.units == result.charges.sum(charge => charge.amount.units)
  claim result.total.units == @expenses.sum(expense => expense.share_of(position))
  claim every charge in result.charges {
    any expense in @expenses {
      expense.line.number == charge.line and expense.share_of(position) == charge.amount.units
    }
  }

  // There's one charge for each expense that the flat pays, and no other.
  claim result.charges.map(charge => charge.line)
    == @expenses
      .filter(expense => expense.is_paid_by(@flats[position]))
      .map(expense => expense.line.number)

  // No charge is over the cap of its line.
  claim every charge in result.charges {
    every expense in @expenses {
      if expense.line.number == charge.line
          and rule_in(expense.line.text, @flats)?.cap is some(cap) {
        charge.amount <= cap
      }
    }
  }

  // A line that excepts the flat never appears on its bill.
  claim every expense in @expenses {
    if expense.line.outcome is :accepted(split) and split.rule.payers.excepts(@flats[position]) {
      every charge in result.charges { charge.line != expense.line.number }
    }
  }

  // Nor does one that has its number after "except", whatever other words go with that.
  claim every expense in @expenses {
    if expense.line.outcome is :accepted(split)
        and (any group in split.rule.payers.excepted { group.names(@flats[position]) }) {
      every charge in result.charges { charge.line != expense.line.number }
    }
  }

  flat = @flats[position]
  var charges = List<Charge>()
  for expense in @expenses {
    if expense.line.outcome is :accepted(split) and split.rule.weight(flat) > 0 {
      charges.push(Charge {
        line: expense.line.number,
        title: expense.title(),
        amount: split.shares[position],
      })
    }
  }

  Bill { flat, total: charges.sum(charge => charge.amount), charges }
}

pub fn Ledger.bills(self) -> List<Bill> {
  // Every flat gets a bill, and together the bills raise exactly what was billed.
  claim result.size == @flats.size
  claim every position, flat in @flats { identical(result[position].flat, flat) }
  claim result.sum(bill => bill.total.units)
    == @expenses.sum(expense => expense.billed_total().units)

  // All that `bill` claims is true of each of these.
  claim every position in 0..@flats.size { result[position] == @bill(position) }

  bills = List.filled_by(@flats.size, position => @bill(position))
  proof adds_up_both_ways(self)
  bills
}

// The shares come to the same, whether they're added flat by flat or expense by expense.
proof fn adds_up_both_ways(ledger: Ledger) {
  spec positions = range_list(0, ledger.flats.size)
  claim positions.sum(position => ledger.expenses.sum(expense => expense.share_of(position)))
    == ledger.expenses.sum(expense => expense.billed_total().units)

  sum_by_rows_or_columns(
    positions,
    ledger.expenses,
    (position, expense) => expense.share_of(position),
    position => ledger.expenses.sum(expense => expense.share_of(position)),
    expense => expense.billed_total().units,
  )
}

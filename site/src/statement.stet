// What each flat owes, once its account and its interest are put with this period's charges.
import ./account_line { Kind, Posting, Terms }
import ./accounts { Accounts }
import ./ledger { Bill }
import ./money { Rupees }

// Unlike an Amount, this may add up many lines, so it has no upper limit.
pub type Sum = Rupees where it >= 0

// All that one flat's balance depends on.
pub data Statement { flat: Text, charges: Sum, postings: List<Posting> = [], terms: Terms? = none }

// There's a statement for each bill. It has that bill's charges as they are, and all of its own
// flat's lines and no others.
spec fn are_drawn_up(statements: [Statement], bills: [Bill], accounts: Accounts) -> Bool {
  statements.size == bills.size and every at, bill in bills {
    statements[at].flat == bill.flat.name
      and statements[at].charges == bill.total
      and statements[at].postings == postings_of(bill.flat.name, accounts.postings())
      and statements[at].terms == accounts.terms()
  }
}

pub fn draw_up(bills: [Bill], accounts: Accounts) -> List<Statement> {
  claim are_drawn_up(result, bills, accounts)

  by_flat = group_by_flat(accounts.postings())
  terms = accounts.terms()
  bills.map(bill => Statement {
    flat: bill.flat.name,
    charges: bill.total,
    postings: by_flat.get(bill.flat.name) else [],
    terms,
  })
}

// Wherever a flat's line is added, every other flat's statement has just the lines that it had.
pub proof fn keeps_to_its_own_flat(
  above: [Posting],
  added: Posting,
  below: [Posting],
  other: Text,
) {
  require other != added.flat
  claim postings_of(other, above + [added] + below) == postings_of(other, above + below)
}

spec fn postings_of(flat: Text, postings: [Posting]) -> [Posting] {
  postings.filter(posting => posting.flat == flat)
}

fn group_by_flat(postings: [Posting]) -> Map<Text, List<Posting>> {
  claim every flat: Text { (result.get(flat) else []) == postings_of(flat, postings) }

  var by_flat = Map<Text, List<Posting>>()
  for posting in postings { by_flat.get_or_insert(posting.flat, []).push(posting) }

  by_flat
}

pub fn Statement.total(self, kind: Kind) -> Sum {
  claim result.units
    == @postings.filter(posting => posting.kind == kind).sum(posting => posting.amount.units)

  @postings.sum(posting => if posting.kind == kind { posting.amount } else { 0 })
}

// This is negative for an advance.
pub fn Statement.brought_forward(self) -> Rupees {
  // It's the balance without this period's charges, interest, payments and credits.
  claim result.units == @postings.sum(posting => match posting.kind {
    :arrears | :old_interest => posting.amount.units
    :advance => -posting.amount.units
    :payment | :credit => 0
  })

  @total(:arrears) + @total(:old_interest) - @total(:advance)
}

pub fn Statement.bearing_interest(self) -> Sum {
  claim result.units == max(@total(:arrears).units - @total(:advance).units, 0)

  max(@total(:arrears) - @total(:advance), 0)
}

// A rate is in hundredths of a percent, and is for twelve months.
const rate_scale = 100 * 100 * 12

pub fn Statement.interest(self) -> Sum {
  // It's the nearest paisa to the exact interest, and a half goes up.
  claim if @terms is some(terms) {
    -60_000
      < result.units * 120_000 - @bearing_interest().units * terms.rate.units * terms.months
      <= 60_000
  } else {
    result == 0
  }

  // Whatever else the flat owes, its interest is never more than its arrears alone.
  claim result <= @total(:arrears)

  terms = @terms else return 0
  exact = i128(@bearing_interest().units) * terms.rate.units * terms.months
  Rupees.units(Int((exact + rate_scale / 2) / rate_scale))
}

// This is negative for a flat that's ahead.
pub fn Statement.balance(self) -> Rupees {
  // It's what the bill's rows come to.
  claim result.units
    == @charges.units
      + @postings.sum(posting => if posting.kind.is_owed {
        posting.amount.units
      } else {
        -posting.amount.units
      })
      + @interest().units

  @brought_forward() + @charges + @interest() - @total(:payment) - @total(:credit)
}

pub fn Statement.payable(self) -> Sum {
  claim result.units == max(@balance().units, 0)

  max(@balance(), 0)
}

pub fn Statement.in_advance(self) -> Sum {
  claim result.units == max(-@balance().units, 0)

  max(-@balance(), 0)
}

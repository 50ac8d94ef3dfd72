// What each flat owes, once its account and its interest are put with this period's charges.
import ./account_line { Kind, Posting, Terms }
import ./accounts { Accounts }
import ./ledger { Bill }
import ./money { Rupees }

// Unlike an Amount, this may add up many lines, so it has no upper limit.
pub type Sum = Rupees where it >= 0

// All that one flat's balance depends on.
pub data Statement { flat: Text, charges: Sum, postings: List<Posting> = [], terms: Terms? = none }

// Returns a statement for each bill.
pub fn draw_up(bills: [Bill], accounts: Accounts) -> List<Statement> {
  // Each has its own bill's charges as they are, and all of its own flat's lines and no others.
  claim result.size == bills.size
  claim every at, bill in bills {
    result[at].flat == bill.flat.name
      and result[at].charges == bill.total
      and result[at].postings
        == postings_of(bill.flat.name, accounts.lines.filter_map(entry => entry.posting()))
      and result[at].terms == accounts.interest_line?.terms()
  }

  by_flat = group_by_flat(accounts.lines.filter_map(entry => entry.posting()))
  terms = accounts.interest_line?.terms()
  bills.map(bill => Statement {
    flat: bill.flat.name,
    charges: bill.total,
    postings: by_flat.get(bill.flat.name) else [],
    terms,
  })
}

spec fn postings_of(flat: Text, postings: [Posting]) -> [Posting] {
  postings.filter(posting => posting.flat == flat)
}

fn group_by_flat(postings: [Posting]) -> Map<Text, List<Posting>> {
  claim every flat: Text { (result.get(flat) else []) == postings_of(flat, postings) }

  var by_flat = Map<Text, List<Posting>>()
  for posting in postings { by_flat.get_or_insert(posting.flat, []).push(posting) }

  by_flat
}

pub fn Statement.total(self, kind: Kind) -> Sum {
  @postings.sum(posting => if posting.kind == kind { posting.amount } else { 0 })
}

// This is negative for an advance.
pub fn Statement.brought_forward(self) -> Rupees {
  @total(:arrears) + @total(:old_interest) - @total(:advance)
}

pub fn Statement.bearing_interest(self) -> Sum {
  claim result.units == max(@total(:arrears).units - @total(:advance).units, 0)

  max(@total(:arrears) - @total(:advance), 0)
}

// A rate is in hundredths of a percent, and is for twelve months.
const rate_scale = 100 * 100 * 12

pub fn Statement.interest(self) -> Sum {
  // It's the nearest paisa to the exact interest, and a half goes up.
  claim if @terms is some(terms) {
    -60_000
      < result.units * 120_000 - @bearing_interest().units * terms.rate.units * terms.months
      <= 60_000
  } else {
    result == 0
  }

  // Whatever else the flat owes, its interest is never more than its arrears alone.
  claim result <= @total(:arrears)

  terms = @terms else return 0
  exact = i128(@bearing_interest().units) * terms.rate.units * terms.months
  Rupees.units(Int((exact + rate_scale / 2) / rate_scale))
}

// This is negative for a flat that's ahead.
pub fn Statement.balance(self) -> Rupees {
  // It's what the bill's rows come to.
  claim result.units
    == @charges.units
      + @postings.sum(posting => if posting.kind.is_owed {
        posting.amount.units
      } else {
        -posting.amount.units
      })
      + @interest().units

  @brought_forward() + @charges + @interest() - @total(:payment) - @total(:credit)
}

pub fn Statement.payable(self) -> Sum {
  claim result.units == max(@balance().units, 0)

  max(@balance(), 0)
}

pub fn Statement.in_advance(self) -> Sum {
  claim result.units == max(-@balance().units, 0)

  max(-@balance(), 0)
}

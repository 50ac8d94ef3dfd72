// Makes up accounts whose meaning it knows, and takes them through several periods beside a plain
// model that's written from README.md's rules, with none of the page's code.
import random
import ./fixtures { statements_of }
import ./period { next_period }
import ./sheet { Sheet, lines_of }

const names: List<Text> = ["A-101", "A-102", "B-101"]
const flats = "A-101, 600 sq ft\nA-102, 400 sq ft\nB-101, 1,000 sq ft"

// These are in paise.
data Book { arrears: Int = 0, interest: Int = 0, advance: Int = 0, received: Int = 0 }

fn with_point(hundredths: Int) -> Text { "{hundredths / 100}.{(hundredths % 100).zero_pad(2)}" }

// Tiny amounts are common, so that they often cancel out exactly.
fn draw_paise(edit dice: random.Rng) -> Int { dice.below([4, 1000, 10_000_000][dice.below(3)]) }

fn Book.write_line(edit self, name: Str, edit dice: random.Rng) -> Text {
  paise = draw_paise(edit dice)
  figures = with_point(paise)
  amount = ["₹{figures}", "Rs. {figures}", "{figures}/-", "{figures} rupees"][dice.below(4)]
  kind = dice.below(5)
  match kind {
    0 => @arrears += paise
    1 => @interest += paise
    2 => @advance += paise
    else => @received += paise
  }

  words = [
    "owes {amount}",
    "owes {amount} interest",
    "has {amount} in advance",
    "paid {amount}",
    "credited {amount}",
  ]
  "{name} {words[kind]}{["", ", cheque 104233", ", B-101 paid ₹5 in advance"][dice.below(3)]}"
}

fn Book.new_interest(self, rate: Int, months: Int) -> Int {
  if @arrears <= @advance { return 0 }
  (exact, divisor) = ((@arrears - @advance) * rate * months, 100 * 100 * 12)
  exact / divisor + Int(2 * (exact % divisor) >= divisor)
}

// The money goes to each debt in turn, and what's left is the advance.
fn Book.close(self, charges: Int, new_interest: Int) -> Book {
  var debts = [@interest, new_interest, @arrears, charges], money = @advance + @received
  for edit debt in debts {
    settled = min(debt, money)
    debt -= settled
    money -= settled
  }

  Book { interest: debts[0] + debts[1], arrears: debts[2] + debts[3], advance: money }
}

test "made-up accounts agree with a plain model, period after period" (seed: Int) {
  var dice = random.new(seed), models = List.filled(names.size, Book {})
  (rate, months) = ([0, 1200, 10_000, dice.below(10_001)][dice.below(4)], 1 + dice.below(12))
  terms = "Interest {with_point(rate)}% a year for {months} months"
  var sheet = Sheet { expenses: "", flats, accounts: if rate == 0 { "" } else { terms } }
  for _ in 0..8 {
    var lines = lines_of(sheet.accounts)
    for _ in 0..dice.below(7) {
      at = dice.below(names.size)
      lines.push(models[at].write_line(names[at], edit dice))
    }

    dice.shuffle(edit lines)
    tenth = draw_paise(edit dice)
    sheet.accounts = lines.join("\n")
    sheet.expenses = "Maintenance ₹{with_point(10 * tenth)} shared by area"
    for at, statement in statements_of(sheet) {
      book = copy models[at]
      (charges, interest) = ([3, 2, 5][at] * tenth, book.new_interest(rate, months))
      forward = book.arrears + book.interest - book.advance
      expect (
        statement.charges.units,
        statement.interest().units,
        statement.brought_forward().units,
      ) == (charges, interest, forward)
      expect statement.balance().units == forward + charges + interest - book.received
      models[at] = book.close(charges, interest)
    }

    sheet = next_period(sheet)
    expect lines_of(sheet.accounts).count(line => line.starts_with("A-") or line.starts_with("B-"))
      == models.sum(book => [book.arrears, book.interest, book.advance].count(paise => paise > 0))
  }
}

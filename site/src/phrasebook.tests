import ./accounts { Accounts }
import ./example { example_sheet }
import ./fixtures { flagged_numbers }
import ./flat { names_of }
import ./ledger { Ledger }
import ./register { read_register }
import ./sheet { lines_of }

test "every phrase in the phrasebook is understood" {
  flats = read_register(lines_of(example_sheet.flats)).flats
  sentences = (expense_phrases + cap_phrases).map(phrase => phrase.text)
    + payer_phrases.map(phrase => "Lift ₹100 shared equally among {phrase.text}")
    + payer_phrases.map(phrase => "Lift ₹100 per flat for {phrase.text}")
  expect Ledger(flats, sentences).flagged().map(expense => expense.line.text) == []
  expect flagged_numbers(read_register(flat_phrases.map(phrase => phrase.text)).lines) == []
}

test "every line that the phrasebook shows for Accounts is understood" {
  names = names_of(read_register(lines_of(example_sheet.flats)).flats)
  expect flagged_numbers(Accounts(names, account_phrases.map(phrase => phrase.text)).lines) == []
}

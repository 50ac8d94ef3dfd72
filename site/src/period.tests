import ./example { example_sheet }
import ./fixtures {
  capped_fund, maintenance, march_accounts, statements_of, three_flats, with_accounts,
}

fn carried(accounts: Str) -> List<Text> { lines_of(next_period(with_accounts(accounts)).accounts) }

// Each flat's new interest, and what it has to pay.
fn dues(sheet: Sheet) -> List<(Sum, Sum)> {
  statements_of(sheet).map(statement => (statement.interest(), statement.payable()))
}

test "balances are carried through two periods" {
  april = next_period(with_accounts(march_accounts))
  expect april.accounts == """
    Interest 21% a year for 1 month
    A-101 owes ₹8,000.00
    A-101 owes ₹37.50 interest
    A-102 has ₹500.00 in advance
    B-101 owes ₹3,500.00
    """
  expect dues(april) == [(140, 11_177.50), (0, 1500), (61.25, 8561.25)]

  may = next_period(Sheet { ..april, accounts: "{april.accounts}\nA-101 paid ₹11,177.50" })
  expect may.accounts == """
    Interest 21% a year for 1 month
    A-102 owes ₹1,500.00
    B-101 owes ₹8,500.00
    B-101 owes ₹61.25 interest
    """
  expect dues(may) == [(0, 3000), (26.25, 3526.25), (148.75, 13_710)]
}

test "a capped charge is carried as it was billed, and its line keeps its cap" {
  march = Sheet { ..with_accounts("B-101 paid ₹6,000"), expenses: "{maintenance}\n{capped_fund}" }
  expect statements_of(march)[2].charges == 6500 and dues(march)[2] == (0, 500)

  april = next_period(march)
  expect lines_of(april.accounts)
    == ["A-101 owes ₹4,200.00", "A-102 owes ₹2,800.00", "B-101 owes ₹500.00"]
  expect april.expenses == march.expenses and dues(april)[2] == (0, 7000)
}

test "the interest line comes first and the flats in the list's order, with no remarks or notes" {
  accounts = """
    # March
    B-101 owes ₹900 interest, since May
    B-101 has ₹400 in advance
    A-102 credited ₹2,000
    interest 9.5% a year for 3 months
    """
  expect carried(accounts) == [
    "interest 9.5% a year for 3 months",
    "A-101 owes ₹3,000.00",
    "B-101 owes ₹5,000.00",
    "B-101 owes ₹500.00 interest",
  ]
}

test "with no accounts the charges are carried, and with no flats nothing is" {
  expect carried("") == ["A-101 owes ₹3,000.00", "A-102 owes ₹2,000.00", "B-101 owes ₹5,000.00"]
  expect next_period(Sheet { expenses: "", flats: "" }) == Sheet { expenses: "", flats: "" }
}

test "a debt that's left for ten years bears the same interest every year" {
  var sheet = Sheet {
    expenses: "",
    flats: three_flats,
    accounts: "Interest 21% a year for 12 months\nA-101 owes ₹1,000",
  }

  for _ in 0..10 { sheet = next_period(sheet) }

  expect lines_of(sheet.accounts)[1..] == ["A-101 owes ₹1,000.00", "A-101 owes ₹2,100.00 interest"]
}

test "a flagged line in any part is a refusal" {
  sheet = with_accounts(march_accounts)
  expect next_period(example_sheet) fails :flagged(1)
  expect next_period(Sheet { ..sheet, flats: "{three_flats}\nB-102" }) fails :flagged(1)
  expect next_period(Sheet {
    ..sheet,
    flats: lines_of(three_flats)[..2].join("\n"),
  }) fails :flagged(2)
}

test "₹100 crore can be carried, but not a paisa more" {
  (lines, paisa_more, written) = each(
    ("A-102 owes ₹99,99,98,000", "owes ₹0.01", "owes ₹1,00,00,00,000.00"),
    ("A-102 owes ₹100 crore interest", "owes ₹0.01 interest", "owes ₹1,00,00,00,000.00 interest"),
    ("A-102 paid ₹100 crore\nA-102 paid ₹2,000", "paid ₹0.01", "has ₹1,00,00,00,000.00 in advance"),
  )
  expect carried(lines).has("A-102 {written}")
  expect carried("{lines}\nA-102 {paisa_more}") fails :over_limit("A-102")
}

const name_parts = "A G 1 2 101 - / Rs INR x wing floor paid owes interest अ \u{200d} # ₹ ."

test "whatever a listed flat is called, its balance is carried" (number: List<u8>, wing: List<u8>) {
  parts = name_parts.split(' ').list()
  [door, wing_name] = [number, wing].map(
    picks => picks[..min(picks.size, 3)].map(pick => Text(parts[Int(pick) % parts.size])).join("")
  ) else return
  listing = each("{door}", "{door}1", "{door}1, wing {wing_name}", "101, wing {wing_name}")
  sheet = Sheet { expenses: "Paint ₹60 each", flats: "{listing}, 1st floor, 500 sq ft" }
  [flat] = read_register(lines_of(sheet.flats)).flats else return
  expect next_period(sheet).accounts == "{flat.name} owes ₹60.00"
}

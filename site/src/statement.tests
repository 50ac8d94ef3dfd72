import ./fixtures { march_accounts, statements_of, with_accounts }
import ./sheet { lines_of }

fn interests(accounts: Str) -> List<Rupees> {
  statements_of(with_accounts(accounts)).map(statement => statement.interest())
}

fn balances(accounts: Str) -> List<Rupees> {
  statements_of(with_accounts(accounts)).map(statement => statement.balance())
}

test "a flat's lines add up, in any order" {
  accounts = each(Text(march_accounts), lines_of(march_accounts).reversed().join("\n"))
  expect interests(accounts) == [87.50, 0, 0]
  expect balances(accounts) == [8037.50, -500, 3500]
  expect statements_of(with_accounts(accounts)).map(it => (it.payable(), it.in_advance()))
    == [(8037.50, 0), (0, 500), (3500, 0)]
}

test "interest is on the arrears less any advance, and not on old interest" {
  owed = """
    A-101 owes ₹1,234.50
    A-102 owes ₹1,000
    A-102 has ₹400 in advance
    B-101 owes ₹900 interest
    """
  expect interests("{owed}\nInterest 12% a year for 3 months") == [37.04, 18, 0]
  expect balances("{owed}\nInterest 12% a year for 3 months") == [4271.54, 2618, 5900]
  expect balances(owed) == [4234.50, 2600, 5900]
}

test "payments and credits don't lessen the interest, and a larger advance doesn't earn any" {
  accounts = """
    Interest 12% a year for 1 month
    A-101 owes ₹1,000
    A-101 paid ₹9,000
    A-102 owes ₹1,000
    A-102 credited ₹1,000
    B-101 owes ₹1,000
    B-101 has ₹5,000 in advance
    """
  expect interests(accounts) == [10, 10, 0]
}

test "a flat's interest is rounded once, and a half goes up" {
  accounts = """
    Interest 12% a year for 1 month
    A-101 owes ₹0.49
    A-102 owes ₹0.50
    B-101 owes ₹0.50
    B-101 owes ₹0.50
    """
  expect interests(accounts) == [0, 0.01, 0.01]
}

test "a flagged line counts for nothing" {
  line = each(
    "C-101 paid ₹500",
    "A-101 paid 500",
    "A-101 paid -₹500",
    "A-101 and A-102 paid ₹500",
    "A-101 paid ₹500 and ₹200",
    "A-101 ₹500",
    "Interest 21%",
    "Interest 101% a year for 1 month",
    "Interest 21% a year for 13 months",
  )
  expect balances(line) == [3000, 2000, 5000]
  expect balances("{line}\n{march_accounts}") == [8037.50, -500, 3500]
}

test "a second interest line changes nothing" {
  expect interests("{march_accounts}\nInterest 12% a year for 1 month") == [87.50, 0, 0]
}

test "a thousand of the largest lines bear the largest interest" {
  accounts = "Interest 100% a year for 12 months" + "\nA-101 owes ₹100 crore".repeat(1000)
  expect balances(accounts) == [2_000_000_003_000, 2000, 5000]
}

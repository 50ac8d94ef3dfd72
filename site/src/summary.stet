// The committee's copy: what each expense came to, and what each household owes.
import fields
import extra/data_table
import ./attention
import ./books
import ./flags { Flags }
import ./ledger { Expense }
import ./money { Rupees, in_figures }
import ./paper { Masthead, Total }
import ./wording { describe_method }

pub view Summary() {
  <article class="paper" aria-label="Summary of charges">
    <Masthead kind="Summary of charges"/>
    <Flags/>
    <ByExpense/>
    <ByHousehold/>
  </article>
}

pub data ExpenseRow { line: Int, title: Text, method: Text, flats: Int, total: Rupees }
pub ExpenseRow is fields.Fields

fn expense_row(expense: Expense) -> ExpenseRow? {
  :accepted(split) = expense.line.outcome else return none
  ExpenseRow {
    line: expense.line.number,
    title: expense.title(),
    method: describe_method(split.rule),
    flats: split.rule.payer_count(books.ledger.flats),
    total: split.total,
  }
}

view ByExpense() {
  live columns = [
    data_table.column("title", "Expense", cell_class: "wrap"),
    data_table.column("flats", "Flats", sortable: false, width: 56),
    data_table.column("total", "Amount", width: 136),
  ]
  live rows = books.ledger.expenses.filter_map(expense => expense_row(expense))
  live table = data_table.table(@rows, row => "{row.line}", @columns, is_paged: false)

  <section class="by-expense">
    <data_table.Table
      table={@table}
      label="Billed expenses"
      empty="Nothing is billed yet."
      cards={false}
      class="on-paper"
    >
      view cell(row, field) {
        match field {
          "title" => <ExpenseName row={row}/>
          "total" => "{in_figures(row.total)}"
          else => "{@table.cell_text(row, field)}"
        }
      }
    </data_table.Table>
    <Total label="Total billed" amount={books.ledger.billed_total()}/>
  </section>
}

view ExpenseName(row: ExpenseRow) {
  <button type="button" class="link" on.click={attention.edit_line(:expenses, row.line)}>
    {row.title}
  </button>
  " "
  <small class="muted">{row.method}</small>
}

pub data HouseholdRow { flat: Text, household: Text, total: Rupees, balance: Rupees }
pub HouseholdRow is fields.Fields

view ByHousehold() {
  live has_accounts = not books.accounts.is_empty()

  // With a fourth column, there's no room for set widths on a phone.
  live columns: List<data_table.Column> = if @has_accounts {
    [
      data_table.column("flat", "Flat"),
      data_table.column("household", "Household", cell_class: "wrap"),
      data_table.column("total", "Bill"),
      data_table.column("balance", "Balance"),
    ]
  } else {
    [
      data_table.column("flat", "Flat", width: 80),
      data_table.column("household", "Household", cell_class: "wrap"),
      data_table.column("total", "Bill", width: 136),
    ]
  }

  live rows = List.filled_by(books.bills.size, at => HouseholdRow {
    flat: books.bills[at].flat.name,
    household: books.bills[at].flat.household,
    total: books.bills[at].total,
    balance: books.statements[at].balance(),
  })

  live table = data_table.table(@rows, row => row.flat, @columns, is_paged: false)

  <section class="by-household" class.with-balances={@has_accounts}>
    <data_table.Table
      table={@table}
      label="Households"
      empty="No flats are listed yet."
      cards={false}
      class="on-paper"
    >
      view cell(row, field) {
        match field {
          "flat" => <BillLink name={row.flat}/>
          "balance" => <Balance amount={row.balance}/>
          "total" => "{in_figures(row.total)}"
          else => "{@table.cell_text(row, field)}"
        }
      }
    </data_table.Table>
    <Total
      label="Total of {@rows.size.with_noun("bill", "bills")}"
      amount={@rows.sum(row => row.total)}
    />
  </section>
  if @has_accounts {
    <Total label="Total due" amount={books.statements.sum(statement => statement.payable())}/>
    <Total
      label="Total in advance"
      amount={books.statements.sum(statement => statement.in_advance())}
    />
  }
}

view Balance(amount: Rupees) {
  {in_figures(amount.abs())}
  if amount < 0 { " " <small class="muted">"in advance"</small> }
}

view BillLink(name: Str) {
  <button
    type="button"
    class="link"
    aria-label="Open the bill for {name}"
    on.click={attention.open_bill(name)}
  >
    {name}
  </button>
}

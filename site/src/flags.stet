// Every line that has been left out of the bills, each of which leads back to its place.
import icons { Icon }
import ./attention
import ./books
import ./money { in_figures }

pub view Flags() {
  if books.flagged_count == 0 { return }
  <section class="flags" aria-label="Flagged lines">
    <h3>
      <Icon name={icons.flag}/>
      " {books.flagged_count.with_noun("line is", "lines are")} not in the bills"
    </h3>
    <ul>
      for expense in books.ledger.expenses key expense.line.number {
        :flagged(problem) = expense.line.outcome else continue
        amount = expense.gist.total.map(total => in_figures(total)) else ""
        <Flag
          title={expense.title()}
          amount={amount}
          reason={problem.message}
          on.open={attention.edit_line(:expenses, expense.line.number)}
        />
      }
      for entry in books.register.lines {
        :flagged(problem) = entry.outcome else continue
        <Flag
          title="Line {entry.number + 1} of the flats"
          reason={problem.message}
          on.open={attention.edit_line(:flats, entry.number)}
        />
      }
      for entry in books.accounts.lines {
        :flagged(problem) = entry.outcome else continue
        <Flag
          title="Line {entry.number + 1} of the accounts"
          reason={problem.message}
          on.open={attention.edit_line(:accounts, entry.number)}
        />
      }
    </ul>
  </section>
}

view Flag(title: Str, amount: Str = "", reason: Str, on.open) {
  <li>
    <button type="button" class="link" aria-label="Fix {title}" on.click={on.open()}>
      {title}
    </button>
    <strong class="number">{amount}</strong>
    <p>{reason}</p>
  </li>
}

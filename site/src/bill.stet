// A household's bill, in which each charge opens to show how it was worked out.
import icons { Icon }
import ./accounts { AccountLine, terms_on }
import ./attention
import ./books
import ./coloring { cut_up }
import ./editor { Pieces }
import ./explanation { explain }
import ./ledger { Bill, Charge }
import ./money { Rupees, in_figures }
import ./paper { Masthead, Total }
import ./statement { Statement }
import ./wording {
  account_rows, advance_notice, describe_flat, draft_notice, interest_basis, interest_working,
  new_interest,
}

pub view OpenBill(position: Size) {
  bill = books.bills.get(position) else return
  statement = books.statements.get(position) else return

  <BillPaper bill={bill} statement={statement}>
    view charges() {
      for charge in bill.charges {
        <OpeningRow
          title={charge.title}
          amount={charge.amount}
          is_current={charge.line == attention.expense?.line.number}
          on.toggle={attention.explain_line(:expenses, charge.line, value)}
        >
          <Working charge={charge} position={position}/>
        </OpeningRow>
      }
    }
    view interest(rule) {
      <OpeningRow
        title={new_interest}
        amount={statement.interest()}
        is_current={rule.number == attention.account_line?.number}
        on.toggle={attention.explain_line(:accounts, rule.number, value)}
      >
        <InterestWorking statement={statement} rule={rule}/>
      </OpeningRow>
    }
  </BillPaper>
}

// The children are its working.
view OpeningRow(title: Str, amount: Rupees, is_current: Bool, children: view(), on.toggle: Bool) {
  is_open = is_current and attention.is_explaining

  <li class.current={is_current}>
    <button
      type="button"
      class="plain charge"
      aria-expanded={is_open}
      on.click={on.toggle(not is_open)}
    >
      <Icon name={if is_open { icons.chevron_down } else { icons.chevron_right }}/>
      <span class="title">{title}</span>
      <span class="number">{in_figures(amount)}</span>
    </button>
    if is_open { children() }
  </li>
}

// Nothing can be clicked on paper, so each charge has its rule and its working under it.
pub view PrintedBill(bill: Bill, position: Size) {
  statement = books.statements.get(position) else return

  <BillPaper bill={bill} statement={statement}>
    view charges() {
      for charge in bill.charges {
        expense = books.ledger.expense_on(charge.line) else continue
        explanation = explain(books.ledger, charge.line, position) else continue
        <li class="printed">
          <Row title={charge.title} amount={in_figures(charge.amount)}/>
          <small>{expense.line.text}</small>
          <small>{explanation.working}</small>
        </li>
      }
    }
    view interest(rule) {
      terms = terms_on(rule) else return
      <li class="printed">
        <Row title={new_interest} amount={in_figures(statement.interest())}/>
        <small>{interest_basis(statement)}</small>
        <small>{interest_working(statement, terms)}</small>
      </li>
    }
  </BillPaper>
}

view Row(title: Str, amount: Str) {
  <p class="charge">
    <span class="title">{title}</span>
    <span class="number">{amount}</span>
  </p>
}

// `charges` and `interest` draw items of a list.
view BillPaper(bill: Bill, statement: Statement, charges: view(), interest: view(AccountLine)) {
  head = books.letterhead
  rows = account_rows(statement)

  <article class="paper bill" aria-label="Bill for {bill.flat.name}">
    <Masthead kind="Maintenance bill"/>
    <div class="addressee">
      <h3 class="door-plate">{bill.flat.name}</h3>
      <p><strong>{bill.flat.household}</strong><small>{describe_flat(bill.flat)}</small></p>
    </div>
    if bill.charges.is_empty() {
      <p class="muted">"Nothing is charged to this flat."</p>
    } else {
      <ul class="charges">charges()</ul>
    }
    if not rows.is_empty() {
      <ul class="account">
        for at, row in rows key at { <li><Row title={row.title} amount={row.amount}/></li> }
        if statement.interest() > 0 and books.accounts.interest_line is some(rule) {
          interest(rule)
        }
      </ul>
    }
    <Total label="Total payable" amount={statement.payable()}/>
    <footer>
      if statement.in_advance() > 0 { <p class="advance">{advance_notice(statement)}</p> }
      if not head.due.is_blank() { <p><strong>"Due by {head.due}"</strong></p> }
      <p class="note">{head.note}</p>
      if books.flagged_count > 0 { <p class="draft">{draft_notice(books.flagged_count)}</p> }
    </footer>
  </article>
}

view Working(charge: Charge, position: Size) {
  expense = books.ledger.expense_on(charge.line) else return
  explanation = explain(books.ledger, charge.line, position) else return

  <div class="explanation">
    <blockquote>
      <Pieces pieces={cut_up(expense.line.text, expense.line.marks)}/>
    </blockquote>
    <p>{explanation.who}</p>
    if explanation.others_capped != "" { <p>{explanation.others_capped}</p> }
    <p class="working">{explanation.working}</p>
    <p>{explanation.rounding}</p>
    <div class="check">
      <p><Icon name={icons.check}/>" {explanation.check}"</p>
      <button type="button" class="link" on.click={attention.edit_line(:expenses, charge.line)}>
        "Edit line {charge.line + 1}"
      </button>
    </div>
  </div>
}

view InterestWorking(statement: Statement, rule: AccountLine) {
  terms = terms_on(rule) else return

  <div class="explanation">
    <blockquote><Pieces pieces={cut_up(rule.text, rule.marks)}/></blockquote>
    <p>{interest_basis(statement)}</p>
    <p class="working">{interest_working(statement, terms)}</p>
    <div class="check">
      <p><Icon name={icons.check}/>" Old interest and this period's charges bear none."</p>
      <button type="button" class="link" on.click={attention.edit_line(:accounts, rule.number)}>
        "Edit line {rule.number + 1}"
      </button>
    </div>
  </div>
}

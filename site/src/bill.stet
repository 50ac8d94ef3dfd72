// A household's bill, in which each charge opens to show how it was worked out.
import icons { Icon }
import ./attention
import ./books
import ./coloring { cut_up }
import ./editor { Pieces }
import ./explanation { explain }
import ./ledger { Bill, Charge }
import ./money { in_figures }
import ./paper { Masthead, Total }
import ./wording { describe_flat, draft_notice }

pub view OpenBill(position: Size) {
  bill = books.bills.get(position) else return

  <BillPaper bill={bill}>
    for charge in bill.charges {
      is_current = charge.line == attention.expense?.line
      is_open = is_current and attention.is_explaining
      <li class.current={is_current}>
        <button
          type="button"
          class="plain charge"
          aria-expanded={is_open}
          on.click={attention.explain_charge(charge.line, not is_open)}
        >
          <Icon name={if is_open { icons.chevron_down } else { icons.chevron_right }}/>
          <span class="title">{charge.title}</span>
          <span class="number">{in_figures(charge.amount)}</span>
        </button>
        if is_open { <Working charge={charge} position={position}/> }
      </li>
    }
  </BillPaper>
}

// Nothing can be clicked on paper, so each charge has its rule and its working under it.
pub view PrintedBill(bill: Bill, position: Size) {
  <BillPaper bill={bill}>
    for charge in bill.charges {
      expense = books.ledger.expense_on(charge.line) else continue
      explanation = explain(books.ledger, charge.line, position) else continue
      <li class="printed">
        <p class="charge">
          <span class="title">{charge.title}</span>
          <span class="number">{in_figures(charge.amount)}</span>
        </p>
        <small>{expense.sentence}</small>
        <small>{explanation.working}</small>
      </li>
    }
  </BillPaper>
}

// The children are the list's items, one for each charge.
view BillPaper(bill: Bill, children: view()) {
  head = books.letterhead

  <article class="paper bill" aria-label="Bill for {bill.flat.name}">
    <Masthead kind="Maintenance bill"/>
    <div class="addressee">
      <h3 class="door-plate">{bill.flat.name}</h3>
      <p><strong>{bill.flat.household}</strong><small>{describe_flat(bill.flat)}</small></p>
    </div>
    if bill.charges.is_empty() {
      <p class="muted">"Nothing is charged to this flat."</p>
    } else {
      <ul class="charges">children()</ul>
    }
    <Total label="Total payable" amount={bill.total}/>
    <footer>
      if not head.due.is_blank() { <p><strong>"Due by {head.due}"</strong></p> }
      <p class="note">{head.note}</p>
      if books.flagged_count > 0 { <p class="draft">{draft_notice(books.flagged_count)}</p> }
    </footer>
  </article>
}

view Working(charge: Charge, position: Size) {
  expense = books.ledger.expense_on(charge.line) else return
  explanation = explain(books.ledger, charge.line, position) else return

  <div class="explanation">
    <blockquote>
      <Pieces pieces={cut_up(expense.sentence, expense.gist.marks)}/>
    </blockquote>
    <p>{explanation.who}</p>
    <p class="working">{explanation.working}</p>
    <p>{explanation.rounding}</p>
    <div class="check">
      <p><Icon name={icons.check}/>" {explanation.check}"</p>
      <button type="button" class="link" on.click={attention.edit_expense(charge.line)}>
        "Edit line {charge.line + 1}"
      </button>
    </div>
  </div>
}

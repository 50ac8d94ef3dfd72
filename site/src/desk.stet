// The side of the page where the treasurer writes.
import icons { Icon }
import widgets/tabs
import ./attention { Section }
import ./books
import ./building { Building }
import ./caption { Caption }
import ./coloring { color_accounts, color_expenses, color_flats }
import ./editor { Editor }
import ./letterhead_form { LetterheadForm }
import ./phrasebook { Phrasebook }

pub view Desk() {
  var shows_help = false

  <section class="desk" aria-label="Sheet">
    <Building/>
    <Caption/>
    <div class="toolbar">
      <tabs.Tabs
        id="sections"
        aria-label="Parts of the sheet"
        items={Section.all}
        selected={attention.section}
        on.select={attention.open_section(value)}
      >
        view label(section) { {section.label} }
      </tabs.Tabs>
      <button type="button" class="ghost small" on.click={@shows_help = true}>
        <Icon name={icons.book_open}/>"How to write"
      </button>
    </div>
    // A new key replaces the fields, or the browser's undo would splice the old text into the new.
    <tabs.Panel id="sections" class="writing" key={books.edition}>
      match attention.section {
        :expenses => <ExpensesEditor/>
        :flats => <FlatsEditor/>
        :accounts => <AccountsEditor/>
        :letterhead => <LetterheadForm/>
      }
    </tabs.Panel>
    if @shows_help { <Phrasebook on.close={@shows_help = false}/> }
  </section>
}

view ExpensesEditor() {
  <Editor
    id="expenses"
    aria-label="Expenses, one to a line"
    placeholder="Write one expense to a line, such as\nSecurity guards Rs 54,000 shared equally among all flats"
    text={books.expenses_text}
    lines={color_expenses(books.expenses_text, books.ledger)}
    cursor_line={attention.expense_line}
    on.write={books.type_in(:expenses, value)}
    on.blur={books.end_run(:expenses)}
    on.retrace={_ = attention.retrace(value)}
    on.move={attention.point_at_expense(value)}
  />
}

view FlatsEditor() {
  <Editor
    id="flats"
    aria-label="Flats, one to a line"
    placeholder="List one flat to a line, such as\nA-101 Anil Kulkarni, 650 sq ft, 1 parking"
    text={books.flats_text}
    lines={color_flats(books.flats_text, books.register)}
    cursor_line={attention.flat_line}
    on.write={books.type_in(:flats, value)}
    on.blur={books.end_run(:flats)}
    on.retrace={_ = attention.retrace(value)}
    on.move={attention.point_at_flat(value)}
  />
}

view AccountsEditor() {
  <Editor
    id="accounts"
    aria-label="Accounts, one entry to a line"
    placeholder="Write what a flat owes or has paid, such as\nA-101 owes Rs 5,000\nA-102 paid Rs 1,500, cheque 104233"
    text={books.accounts_text}
    lines={color_accounts(books.accounts_text, books.accounts)}
    cursor_line={attention.account_line}
    on.write={books.type_in(:accounts, value)}
    on.blur={books.end_run(:accounts)}
    on.retrace={_ = attention.retrace(value)}
    on.move={attention.point_at_account(value)}
  />
}

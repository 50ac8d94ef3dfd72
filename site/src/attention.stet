// What the treasurer is looking at. The editor, the building and the preview all follow it.
import ./accounts { posting_on }
import ./books
import ./history { Way }
import ./sheet { Part, lines_of }

pub table Section | label: Str   | part: Part? {
  expenses        | "Expenses"   | :expenses
  flats           | "Flats"      | :flats
  accounts        | "Accounts"   | :accounts
  letterhead      | "Letterhead" | none
}

pub table Document | label: Str {
  summary          | "Summary"
  bills            | "Bills"
}

pub var section = Section.expenses
pub var document = Document.summary

// The line of each text that the cursor is on. The page opens on the example's lift repairs.
pub var expense_line = 1
pub var flat_line = 0
pub var account_line = 0

// This is a name and not a position, so that the same bill stays open as flats are added above it.
var chosen_flat = ""

// While this is true, the bill explains the charge or the interest whose line the cursor is on.
pub var is_explaining = false

pub live expense = if @section is :flats | :accounts {
  none
} else {
  books.ledger.expense_on(@expense_line)
}

pub live entry = if @section == :flats { books.register.line(@flat_line) } else { none }

pub live account_entry = if @section == :accounts {
  books.accounts.line(@account_line)
} else {
  none
}

pub live posting = if @account_entry is some(line) { posting_on(line) } else { none }

pub live listed_flat = match @entry?.outcome {
  some(:accepted(position)) => books.register.flats.get(position)
  else => none
}

pub live bill_position: Size? = if books.bills.is_empty() {
  none
} else {
  books.bills.find_where(bill => bill.flat.name == @chosen_flat) else 0
}

pub live billed_flat = @bill_position.map(position => books.bills[position].flat.name)

// The flat that's outlined in the building.
pub live marked_flat: Text? = if @section == :flats {
  @listed_flat?.name
} else if @document == :bills {
  @billed_flat
} else {
  none
}

pub fn open_section(chosen: Section) { @section = chosen }

pub fn open_document(chosen: Document) { @document = chosen }

pub fn point_at_expense(line: Int) { @expense_line = line }

pub fn point_at_flat(line: Int) {
  @flat_line = line
  if @listed_flat is some(flat) { @chosen_flat = flat.name }
}

pub fn point_at_account(line: Int) {
  @account_line = line
  if @posting is some(posting) { choose_flat(posting.flat) }
}

pub fn choose_flat(name: Str) {
  @chosen_flat = name
  @flat_line = books.register.line_of_name.get(name) else return
}

pub fn open_bill(name: Str, explains: Bool = false) {
  choose_flat(name)
  (@document, @is_explaining) = (Document.bills, explains)
  Window.scroll_to("preview")
}

pub fn explain_charge(line: Int, is_open: Bool) {
  (@section, @expense_line, @is_explaining) = (Section.expenses, line, is_open)
}

pub fn explain_interest(line: Int, is_open: Bool) {
  (@section, @account_line, @is_explaining) = (Section.accounts, line, is_open)
}

pub fn edit_expense(line: Int) {
  (@section, @expense_line) = (Section.expenses, line)
  put_cursor_after("expenses", books.expenses_text, line)
}

pub fn edit_flat(line: Int) {
  (@section, @flat_line) = (Section.flats, line)
  put_cursor_after("flats", books.flats_text, line)
}

pub fn edit_account(line: Int) {
  (@section, @account_line) = (Section.accounts, line)
  put_cursor_after("accounts", books.accounts_text, line)
}

// Undoes or redoes a step in the part that's open, and shows where. It returns false in the
// letterhead, whose undo is the browser's.
pub fn retrace(way: Way) -> Bool {
  part = @section.part else return false
  draft = books.retrace(part, way) else return true
  line = lines_of(draft.before).size - 1
  match part {
    :expenses => point_at_expense(line)
    :flats => point_at_flat(line)
    :accounts => point_at_account(line)
  }

  put_cursor(part.name, draft.before, line)
  true
}

// A sheet that has no flats yet opens where they're listed.
pub fn start_over() {
  (@document, @is_explaining) = (Document.summary, false)
  (@expense_line, @flat_line, @account_line) = (0, 0, 0)
  if books.flats_text.is_blank() { edit_flat(0) } else { edit_expense(0) }
}

fn put_cursor_after(editor_id: Str, text: Str, line: Int) {
  put_cursor(editor_id, lines_of(text)[..line + 1].join("\n"), line)
}

fn put_cursor(editor_id: Str, text_before: Str, line: Int) {
  Window.focus(editor_id)
  Window.place_caret(editor_id, text_before)
  Window.scroll_into_view("line-{line}")
}

// What the treasurer is looking at. The editor, the building and the preview all follow it.
import ./accounts { posting_on }
import ./books
import ./history { Way }
import ./sheet { Part, lines_of }

pub table Section | label: Str   | part: Part? {
  expenses        | "Expenses"   | :expenses
  flats           | "Flats"      | :flats
  accounts        | "Accounts"   | :accounts
  letterhead      | "Letterhead" | none
}

table section_of(part: Part) -> Section {
  :expenses => :expenses
  :flats    => :flats
  :accounts => :accounts
}

pub table Document | label: Str {
  summary          | "Summary"
  bills            | "Bills"
}

pub var section = Section.expenses
pub var document = Document.summary

// The line that the cursor is on in each part. The page opens on the example's lift repairs.
var cursors = Map.of(Part.all, part => (part, if part == :expenses { 1 } else { 0 }))

pub fn cursor_in(part: Part) -> Int { @cursors.get(part) else panic("each part has a cursor") }

// This is a name and not a position, so that the same bill stays open as flats are added above it.
var chosen_flat = ""

// While this is true, the bill explains the charge or the interest whose line the cursor is on.
pub var is_explaining = false

// These three are what's under the cursor, in the part that's open. The letterhead has no lines, so
// it goes on showing the expense.
pub live expense = if @section is :flats | :accounts {
  none
} else {
  books.ledger.expense_on(cursor_in(:expenses))
}

pub live flat_line = if @section == :flats { books.register.line(cursor_in(:flats)) } else { none }

pub live account_line = if @section == :accounts {
  books.accounts.line(cursor_in(:accounts))
} else {
  none
}

pub live posting = if @account_line is some(line) { posting_on(line) } else { none }

pub live listed_flat = match @flat_line?.outcome {
  some(:accepted(position)) => books.register.flats.get(position)
  else => none
}

pub live bill_position: Size? = if books.bills.is_empty() {
  none
} else {
  books.bills.find_where(bill => bill.flat.name == @chosen_flat) else 0
}

pub live billed_flat = @bill_position.map(position => books.bills[position].flat.name)

// The flat that's outlined in the building.
pub live marked_flat: Text? = if @section == :flats {
  @listed_flat?.name
} else if @document == :bills {
  @billed_flat
} else {
  none
}

pub fn open_section(chosen: Section) { @section = chosen }

pub fn open_document(chosen: Document) { @document = chosen }

// A line that's about one flat brings up that flat's bill.
pub fn point_at(part: Part, line: Int) {
  @cursors[part] = line
  if part == :flats and @listed_flat is some(flat) { @chosen_flat = flat.name }
  if part == :accounts and @posting is some(posting) { choose_flat(posting.flat) }
}

pub fn choose_flat(name: Str) {
  @chosen_flat = name
  if books.register.line_of_name.get(name) is some(line) { @cursors[:flats] = line }
}

pub fn open_bill(name: Str, explains: Bool = false) {
  choose_flat(name)
  (@document, @is_explaining) = (Document.bills, explains)
  Window.scroll_to("preview")
}

// Opens or closes the working of the charge or the interest that comes from this line.
pub fn explain_line(part: Part, line: Int, is_open: Bool) {
  open_at(part, line)
  @is_explaining = is_open
}

pub fn edit_line(part: Part, line: Int) {
  open_at(part, line)
  put_cursor(part, lines_of(books.sheet.text_of(part))[..line + 1].join("\n"), line)
}

fn open_at(part: Part, line: Int) {
  @section = section_of(part)
  @cursors[part] = line
}

// Undoes or redoes a step in the part that's open, and shows where. It returns false in the
// letterhead, whose undo is the browser's.
pub fn retrace(way: Way) -> Bool {
  part = @section.part else return false
  draft = books.retrace(part, way) else return true
  line = lines_of(draft.before).size - 1
  point_at(part, line)
  put_cursor(part, draft.before, line)
  true
}

// A sheet that has no flats yet opens where they're listed.
pub fn start_over() {
  (@document, @is_explaining) = (Document.summary, false)
  @cursors = Map.of(Part.all, part => (part, 0))
  edit_line(if books.flats_text.is_blank() { :flats } else { :expenses }, 0)
}

fn put_cursor(part: Part, text_before: Str, line: Int) {
  Window.focus(part.name)
  Window.place_caret(part.name, text_before)
  Window.scroll_into_view("line-{line}")
}

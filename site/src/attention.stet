// What the treasurer is looking at. The editor, the building and the preview all follow it.
import ./books
import ./sheet { lines_of }

pub table Section | label: Str {
  expenses        | "Expenses"
  flats           | "Flats"
}

pub var section = Section.expenses

// The line of each text that the cursor is on. The page opens on the example's lift repairs.
pub var expense_line = 1
pub var flat_line = 0

pub live expense =
  books.ledger.expenses.first_where(it => @section != :flats and it.line == @expense_line)

pub live entry =
  books.register.entries.first_where(it => @section == :flats and it.line == @flat_line)

pub live listed_flat = if @entry?.outcome is some(:listed(at)) {
  books.register.flats.get(at)
} else {
  none
}

// The flat that's outlined in the building.
pub live marked_flat = @listed_flat?.name

pub fn open_section(chosen: Section) { @section = chosen }

pub fn point_at_expense(line: Int) { @expense_line = line }

pub fn point_at_flat(line: Int) { @flat_line = line }

pub fn edit_expense(line: Int) {
  (@section, @expense_line) = (Section.expenses, line)
  put_cursor_after("expenses", books.expenses_text, line)
}

pub fn edit_flat(line: Int) {
  (@section, @flat_line) = (Section.flats, line)
  put_cursor_after("flats", books.flats_text, line)
}

fn put_cursor_after(editor_id: Str, text: Str, line: Int) {
  Window.focus(editor_id)
  Window.place_caret(editor_id, lines_of(text)[..line + 1].join("\n"))
  Window.scroll_into_view("line-{line}")
}

// What the treasurer is looking at. The editor, the building and the preview all follow it.
import ./books

pub table Section | label: Str {
  expenses        | "Expenses"
  flats           | "Flats"
}

pub var section = Section.expenses

// The line of each text that the cursor is on. The page opens on the example's lift repairs.
pub var expense_line = 1
pub var flat_line = 0

pub fn open_section(chosen: Section) { @section = chosen }

pub fn point_at_expense(line: Int) { @expense_line = line }

pub fn point_at_flat(line: Int) { @flat_line = line }

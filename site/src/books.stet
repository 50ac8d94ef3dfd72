// The sheet that's open, and all that's worked out from it.
import storage
import ./example { example_sheet }
import ./ledger { Ledger }
import ./register { read_register }
import ./sheet { Letterhead, Sheet, lines_of }

// This goes up whenever the sheet changes other than by typing in this tab.
pub var edition = 0

live saved = storage.slot("sheet", example_sheet, on.outside_change: @edition += 1)

pub live sheet = @saved.value
pub live expenses_text = @sheet.expenses
pub live flats_text = @sheet.flats
pub live letterhead = @sheet.letterhead

pub live register = read_register(lines_of(@flats_text))
pub live ledger = Ledger(@register.flats, lines_of(@expenses_text))
pub live bills = @ledger.bills()
pub live flagged_count = @ledger.flagged().size + @register.flagged_count()

pub fn write_expenses(text: Str) { @saved.change(sheet => sheet.expenses = text) }

pub fn write_flats(text: Str) { @saved.change(sheet => sheet.flats = text) }

pub fn write_letterhead(change: pure fn(edit Letterhead)) {
  @saved.change(sheet => change(edit sheet.letterhead))
}

pub fn replace_sheet(replacement: Sheet) {
  @saved.set(replacement)
  @edition += 1
}

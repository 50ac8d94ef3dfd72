// The sheet that's open, and all that's worked out from it.
import storage
import ./accounts { Accounts }
import ./example { example_sheet }
import ./flagged_lines { flagged_lines }
import ./flat { names_of }
import ./history { Draft, Edit, History, Way }
import ./ledger { Ledger }
import ./register { read_register }
import ./sheet { Letterhead, Part, Sheet, lines_of }
import ./statement { draw_up }
import ./unreadable

// This goes up whenever the sheet changes other than by typing in this tab.
pub var edition = 0

// The browser's undo won't do. It has one history for all the fields, and forgets one that's gone.
var histories = Map<Part, History>()

const sheet_key = "sheet"

live saved = storage.slot(sheet_key, example_sheet, on.outside_change: start_afresh())

task report_unreadable_sheet {
  if @saved.is_unreadable and Storage.get(:local, sheet_key) is some(text) { unreadable.keep(text) }
}

pub live sheet = @saved.value
live expenses_text = @sheet.expenses
pub live flats_text = @sheet.flats
live accounts_text = @sheet.accounts
pub live letterhead = @sheet.letterhead

pub live register = read_register(lines_of(@flats_text))

// The register has each line's text, so most keys in Flats change it. These two change far less
// often, and what's worked out from them is kept until they do.
live flats = @register.flats
live flat_names = names_of(@flats)

pub live ledger = Ledger(@flats, lines_of(@expenses_text))
pub live bills = @ledger.bills()
pub live accounts = Accounts(@flat_names, lines_of(@accounts_text))

pub live statements = draw_up(@bills, @accounts)

pub live flagged = flagged_lines(@ledger, @register, @accounts)
pub live flagged_count = @flagged.size

pub fn write_part(part: Part, text: Str) { @saved.change(sheet => sheet.write(part, text)) }

pub fn write_letterhead(change: pure fn(edit Letterhead)) {
  @saved.change(sheet => change(edit sheet.letterhead))
}

pub fn replace_sheet(replacement: Sheet) {
  @saved.set(replacement)
  start_afresh()
}

// This looks again, since a tab that was asleep may not have heard of a change.
pub fn has_changed_from(earlier: Sheet) -> Bool {
  @saved.read_again()
  @sheet != earlier
}

fn start_afresh() {
  @edition += 1
  @histories.clear()
}

pub fn type_in(part: Part, change: Edit) {
  text_before = Text(@sheet.text_of(part))
  @histories.get_or_insert(part, History()).record(text_before, change)
  write_part(part, change.draft.text())
}

pub fn end_run(part: Part) { @histories.get_or_insert(part, History()).end_run() }

// Undoes or redoes a step in one part, and returns what that part then holds.
pub fn retrace(part: Part, way: Way) -> Draft? {
  claim never uses Storage.set except [write_part]

  // A tab that was asleep may not have heard that the sheet has changed.
  @saved.read_again()
  draft = try @histories.get_or_insert(part, History()).retrace(way)
  write_part(part, draft.text())
  draft
}

// Starting afresh or on the next period, and taking a sheet to and from a file.
import browser
import icons { Icon }
import json
import widgets/dialog
import widgets/menus { Menu, MenuItem }
import widgets/toasts
import ./attention
import ./books
import ./example { example_sheet }
import ./exports { as_spreadsheet }
import ./period { Refusal, next_period }
import ./sheet { Sheet }

// A new key replaces the file field, so that the same file can be chosen again.
var files_read = 0

pub view FileMenu() {
  // It can't get around the question by writing to the sheet in some other way.
  claim never uses Storage.set except [books.replace_sheet]

  <Menu class="ghost">
    view label() { "File" <Icon name={icons.chevron_down}/> }
    <MenuItem on.click={start_next_period()}>"Start the next period"</MenuItem>
    <hr/>
    <MenuItem on.click={start_with(Sheet { expenses: "", flats: "" }, "an empty sheet")}>
      "Start your own society"
    </MenuItem>
    <MenuItem on.click={start_with(example_sheet, "the example")}>"Load the example"</MenuItem>
    <hr/>
    <MenuItem on.click={Window.click_match("#sheet-file", 0)}>"Open a saved copy"</MenuItem>
    <MenuItem on.click={save_copy()}>"Save a copy"</MenuItem>
    <MenuItem
      on.click={download(as_spreadsheet(books.ledger, books.register, books.accounts), "csv")}
    >
      "Download a spreadsheet"
    </MenuItem>
  </Menu>
  <input
    type="file"
    id="sheet-file"
    class="sr-only"
    tabindex="-1"
    aria-label="Saved copy"
    accept=".json"
    key={@files_read}
    on.change={for file in event.files { open_file(file) }}
  />
}

fn download(text: Str, ending: Str) {
  Files.download(File([text], "{books.letterhead.heading("Charge sheet")}.{ending}"))
}

pub fn save_copy() { download(json.encode(books.sheet), "json") }

action start_next_period() {
  skip if running

  await ask_to_close_period(books.sheet)
}

fn ask_to_close_period(closing: Sheet) {
  next = next_period(closing) catch refusal {
    toasts.show("The next period can't start. {reason_for(refusal)}", kind: :error)
    return
  }

  is_sure = await dialog.confirm(
    "Start the next period?",
    detail: "A copy of this sheet will be downloaded, and each flat's balance brought forward in Accounts. This can't be undone. The expenses stay as they are, so remember to delete the one-off expenses afterwards.",
    accept: "Start",
    is_destructive: true,
  )
  if not is_sure { return }
  if books.has_changed_from(closing) {
    toasts.show(
      "The sheet was changed in another tab. Look it over before you start the next period.",
      kind: :error,
    )
    return
  }

  save_copy()
  open_period(next)
}

// A claim in app.stet says what has to come before this.
pub fn open_period(next: Sheet) {
  books.replace_sheet(next)
  attention.start_over()
}

fn reason_for(refusal: Refusal) -> Text {
  match refusal {
    :flagged(count) =>
      "{count.with_noun("line is", "lines are")} flagged, so the bills are still drafts."
    :over_limit(flat) => "Flat {flat} would bring forward an amount over the limit of ₹100 crore."
  }
}

action start_with(sheet: Sheet, description: Text) {
  skip if running

  await ask_to_replace(sheet, description)
}

action open_file(file: File) {
  queue if running

  text = await Files.read_text(file)
  @files_read += 1
  if json.try_decode<Sheet>(text else "") is some(sheet) {
    await ask_to_replace(sheet, "the saved copy")
  } else {
    toasts.show("That file isn't a saved charge sheet.", kind: :error)
  }
}

fn ask_to_replace(sheet: Sheet, description: Str) {
  is_sure = await dialog.confirm(
    "Replace this sheet with {description}?",
    detail: "Its flats, expenses, accounts and letterhead will be lost, unless you've saved a copy.",
    accept: "Replace",
    is_destructive: true,
  )
  if not is_sure { return }
  books.replace_sheet(sheet)
  attention.start_over()
}

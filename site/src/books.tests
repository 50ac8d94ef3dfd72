// Takes the page through made-up sessions, beside a plain model of what undo should do.
import json
import random
import test_tabs { BrowserTab, role }
import ./attention { Section }
import ./fixtures { accounts_field, expenses_field, flats_field, open_sheet, small_expenses }

with test_tabs

type Step = add_line | delete_all | undo | redo | visit | reload | open_copy | change_in_other_tab

// Each text that a part has had since undo started afresh, and which of them it has now.
data Versions { texts: List<Text>, at: Int = 0 }

fn Versions.write(edit self, text: Str) {
  if text == @texts[@at] { return }
  @texts.truncate(@at + 1)
  @texts.push(text)
  @at += 1
}

fn afresh(kept: Sheet) -> List<Versions> {
  [kept.expenses, kept.flats, kept.accounts].map(text => Versions { texts: [text] })
}

fn kept_sheet(tab: BrowserTab) -> Sheet {
  json.try_decode<Sheet>(tab.stored(:local, "sheet") else "") else panic("a sheet is kept")
}

const fields: List<Text> = [expenses_field, flats_field, accounts_field, "Society"]

test "undo goes back through the open part's own texts, and touches nothing else" {
  set_time_limit(180s)
  var dice = random.new(each(1, 2)), steps = List<Step>()
  for step in Step.all {
    count = match step {
      :undo | :visit => 12
      :add_line => 8
      :delete_all | :redo => 4
      :reload | :open_copy | :change_in_other_tab => 1
    }

    steps.grow_by(count, step)
  }

  dice.shuffle(edit steps)
  tab = open_sheet()
  var parts = afresh(kept_sheet(tab)), open = 0
  for number, step in steps {
    head = kept_sheet(tab).letterhead
    other = Sheet {
      expenses: "# Expenses {number}",
      flats: "# Flats {number}",
      accounts: "# Accounts {number}",
    }

    match step {
      :add_line => {
        tab.press_in(fields[open], "ctrl+end")
        tab.paste(fields[open], "\n# {number}")
        if edit parts.get(open) is some(part) { part.write("{part.texts[part.at]}\n# {number}") }
      }
      :delete_all => {
        tab.press_in(fields[open], "ctrl+a")
        tab.press("backspace")
        if edit parts.get(open) is some(part) { part.write("") }
      }
      :undo => {
        tab.press("ctrl+z")
        if edit parts.get(open) is some(part) and part.at > 0 { part.at -= 1 }
      }
      :redo => {
        tab.press(if number % 2 == 0 { "ctrl+shift+z" } else { "ctrl+y" })
        if edit parts.get(open) is some(part) and part.at + 1 < part.texts.size { part.at += 1 }
      }
      :visit => {
        open = (open + 1 + dice.below(3)) % 4
        tab.click(role(:tab, Section.all[open].label))
      }
      :reload => {
        (parts, open) = (afresh(kept_sheet(tab)), 0)
        tab.reload()
      }
      :open_copy => {
        tab.add_file("copy.json", "application/json", json.encode(other).bytes)
        tab.type("Saved copy", "copy.json")
        tab.click("Replace")
        (parts, open) = (afresh(other), 0)
      }
      :change_in_other_tab => {
        tab.store(:local, "sheet", json.encode(other))
        parts = afresh(other)
      }
    }

    kept = kept_sheet(tab)
    meant = parts.map(part => part.texts[part.at])
    expect (number, step, kept.expenses, kept.flats, kept.accounts)
      == (number, step, meant[0], meant[1], meant[2])
    if open < 3 { expect tab.value(fields[open]) == meant[open] }
    if open < 3 and step is :undo | :redo { expect kept.letterhead == head }
  }
}

test "a tab that hasn't heard that the sheet was replaced doesn't undo into the new one" {
  tab = open_sheet()
  tab.press_in(expenses_field, "ctrl+a")
  tab.press("backspace")
  tab.store(:local, "sheet", json.encode(example_sheet), is_heard: false)
  tab.press("ctrl+z")
  expect kept_sheet(tab) == example_sheet
}

test "a tab that types before it hears that the sheet was replaced doesn't undo into the old one" {
  tab = open_sheet()
  tab.store(:local, "sheet", json.encode(example_sheet), is_heard: false)
  tab.press_in(expenses_field, "ctrl+a")
  tab.press("backspace")
  tab.press("ctrl+z")
  expect kept_sheet(tab).expenses == ""
}

test "undo still works when the browser can't save" {
  tab = open_sheet()
  tab.set_storage_full(true)
  tab.press_in(expenses_field, "ctrl+end")
  for line in ["\n# One", "\n# Two"] { tab.paste(expenses_field, line) }

  tab.press("ctrl+z")
  expect tab.value(expenses_field) == "{small_expenses}\n# One"
}

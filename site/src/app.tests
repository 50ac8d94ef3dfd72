import json
import test_tabs { BrowserTab, css, open_blank_tab, open_tab, role, wait }
import ./example { example_sheet }
import ./fixtures { accounts_field, expenses_field, flats_field, open_accounts, open_sheet }

with test_tabs

test "the example is all understood, but for the expense that matches no flat" {
  expect open_tab("/").texts(css(".margin")) == [
    "₹54,000.00", "₹48,500.00", "₹1,12,340.00", "₹18,640.00", "₹13,920.00", "₹8,000.00", "₹800.00",
    "Not billed",
  ]
}

test "what's typed outlasts a reload" {
  tab = open_sheet()
  tab.type(expenses_field, "Paint ₹60 shared equally")
  tab.reload()
  expect tab.value(expenses_field) == "Paint ₹60 shared equally"
}

test "two tabs that edit different parts keep each other's work" {
  first = open_sheet()
  second = open_tab("/")
  second.click("Letterhead")
  first.type(expenses_field, "Paint ₹60 shared equally")
  second.type("Society", "Mogra CHS")
  for tab in [first, second] {
    expect tab.texts(css(".masthead h2, .by-expense .figures"))
      == ["Mogra CHS", "Total billed ₹60.00"]
  }
}

test "in any field, undo leaves alone what another tab has written since" {
  set_time_limit(120s)
  first = open_sheet()
  second = open_tab("/")
  fields: List<(Text, Text)> = [
    ("Expenses", expenses_field),
    ("Flats", flats_field),
    ("Accounts", accounts_field),
    ("Letterhead", "Society"),
    ("Letterhead", "Due by"),
  ]
  for (section, field) in fields {
    for tab in [first, second] { tab.click(role(:tab, section)) }

    first.press_in(field, "ctrl+a")
    first.press("backspace")
    second.type(field, "Newer")
    first.press_in(field, "ctrl+z")
    expect (first.value(field), second.value(field)) == ("Newer", "Newer")
  }
}

test "the page goes on working when the browser can't save" {
  tab = open_sheet()
  tab.set_storage_full(true)
  tab.press_in(expenses_field, "ctrl+end")
  tab.paste(expenses_field, "\nPaint ₹60")
  tab.paste(expenses_field, " shared equally")
  expect tab.texts(css(".by-expense .figures")) == ["Total billed ₹8,02,260.00"]
}

test "nothing is cut off on a phone" {
  tab = open_tab("/")
  tab.resize(390, 800)
  expect not tab.overflows_horizontally(css("html, .street, .on-paper"))
  tab.click(css(".home", showing: "B-201"))
  expect not tab.overflows_horizontally(css("html, .tray"))
  expect tab.bounding_box(css(".working")).y < 800.0
}

test "the balances aren't cut off on a phone" {
  tab = open_accounts("A-101 owes ₹12,34,567\nA-102 paid ₹1,50,000")
  tab.resize(390, 800)
  expect not tab.overflows_horizontally(css("html, .on-paper, .by-household td"))
}

test "clicking and typing at random never breaks the page" {
  set_time_limit(120s)
  open_sheet().run_random_steps(40)
}

const unreadable_notice = "The sheet that was kept in this browser couldn't be read."

fn open_kept(text: Str) -> BrowserTab {
  tab = open_blank_tab()
  tab.store(:local, "sheet", text)
  tab.visit("/")
  tab
}

fn download_unreadable(tab: BrowserTab) -> List<u8> {
  tab.click("Download its text")
  tab.downloads().last()?.body else panic("a file is saved")
}

test "a kept sheet that's cut off is owned up to, and can be downloaded" {
  set_time_limit(120s)
  whole = json.encode(example_sheet)
  half = whole.first_bytes(whole.size / 2)
  tab = open_kept(half)
  expect tab.is_visible(unreadable_notice)
  tab.type(expenses_field, "Paint ₹60 each")
  expect tab.is_visible(unreadable_notice)
  expect download_unreadable(tab) == half.bytes
}

test "there's no such notice on a first visit, or for a sheet that can be read" {
  expect not open_tab("/", browser: "new").is_visible(unreadable_notice)

  // An earlier version of the page may have saved this sheet over one that it couldn't read.
  tab = open_sheet()
  tab.store(:local, "sheet.unread", "\{")
  tab.reload()
  expect not tab.is_visible(unreadable_notice)
}

test "whatever can't be read, and whatever is saved over it, it's on offer until it's dismissed" {
  set_time_limit(120s)
  (text, next) = each(
    ("", "reload"),
    ("null", "type"),
    (`{"expenses":["Lift ₹900"],"flats":""}`, "replace"),
    ("\u{feff} \{\"flats\":\"A-101 जोशी\r\n\t\\n\" \n", "other tab"),
  )
  tab = open_kept(text)
  match next {
    "type" => tab.type(expenses_field, "")
    "replace" => for label in ["File", "Start your own society", "Replace"] { tab.click(label) }
    "other tab" => tab.store(:local, "sheet", json.encode(example_sheet))
    else => tab.reload()
  }

  wait(1m)
  expect download_unreadable(tab) == text.bytes
  tab.reload()
  expect download_unreadable(tab) == text.bytes
  tab.click("Letterhead")
  tab.type("Society", "A")
  tab.click("Dismiss")
  expect not tab.is_visible(unreadable_notice)
  tab.reload()
  expect not tab.is_visible(unreadable_notice)
}

test "a page that's already open keeps its sheet if what's kept is damaged" {
  tab = open_sheet()
  tab.store(:local, "sheet", "damaged")
  tab.type(expenses_field, "Paint ₹60 each")
  tab.reload()
  expect tab.texts(css(".masthead h2, .by-household .figures"))
    == ["Tulsi CHS", "Total of 6 bills ₹360.00"]
}

test "a second unreadable sheet gets a notice beside the first" {
  set_time_limit(120s)
  tab = open_kept("first")
  tab.type(expenses_field, "")
  tab.store(:local, "sheet", "second")
  tab.reload()
  expect tab.count("Download its text") == 2
  for text in ["first", "second"] {
    tab.click(css(".unreadable:first-of-type button", text: "Download its text"))
    expect tab.downloads().last()?.text() == text
    tab.click(css(".unreadable:first-of-type button", text: "Dismiss"))
  }

  expect not tab.is_visible(unreadable_notice)
}

test "the unreadable text is on offer even if the browser can't save" {
  tab = open_blank_tab()
  tab.store(:local, "sheet", "\{")
  tab.set_storage_full(true)
  tab.visit("/")
  tab.type(expenses_field, "")
  expect download_unreadable(tab) == "\{".bytes
}

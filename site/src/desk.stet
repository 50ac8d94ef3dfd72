// The side of the page where the treasurer writes.
import icons { Icon }
import widgets/tabs
import ./attention { Section }
import ./books
import ./building { Building }
import ./caption { Caption }
import ./coloring { ColoredLine, color_accounts, color_expenses, color_flats }
import ./editor { Editor }
import ./letterhead_form { LetterheadForm }
import ./phrasebook { Phrasebook }
import ./sheet { Part }

pub view Desk() {
  var shows_help = false

  <section class="desk" aria-label="Sheet">
    <Building/>
    <Caption/>
    <div class="toolbar">
      <tabs.Tabs
        id="sections"
        aria-label="Parts of the sheet"
        items={Section.all}
        selected={attention.section}
        on.select={attention.open_section(value)}
      >
        view label(section) { {section.label} }
      </tabs.Tabs>
      <button type="button" class="ghost small" on.click={@shows_help = true}>
        <Icon name={icons.book_open}/>"How to write"
      </button>
    </div>
    // A new key replaces the fields, or the browser's undo would splice the old text into the new.
    <tabs.Panel id="sections" class="writing" key={books.edition}>
      if attention.section.part is some(part) {
        <PartEditor key={part.name} part={part}/>
      } else {
        <LetterheadForm/>
      }
    </tabs.Panel>
    if @shows_help { <Phrasebook on.close={@shows_help = false}/> }
  </section>
}

table label_of(part: Part) -> Str {
  :expenses => "Expenses, one to a line"
  :flats    => "Flats, one to a line"
  :accounts => "Accounts, one entry to a line"
}

table placeholder_of(part: Part) -> Str {
  :expenses => "Write one expense to a line, such as\nSecurity guards Rs 54,000 shared equally among all flats"
  :flats    => "List one flat to a line, such as\nA-101 Anil Kulkarni, 650 sq ft, 1 parking"
  :accounts => "Write what a flat owes or has paid, such as\nA-101 owes Rs 5,000\nA-102 paid Rs 1,500, cheque 104233"
}

// After a key, the page compares this with the last one, up to the first difference. The text shows
// that at once, where the lines would have to be gone through.
data ColoredPart { text: Text, lines: List<ColoredLine> }

fn color_part(part: Part) -> ColoredPart {
  text = books.sheet.text_of(part)
  lines = match part {
    :expenses => color_expenses(text, books.ledger)
    :flats => color_flats(text, books.register)
    :accounts => color_accounts(text, books.accounts)
  }

  ColoredPart { text, lines }
}

view PartEditor(part: Part) {
  live colored = color_part(part)
  live cursor_line = attention.cursor_in(part)

  <Editor
    id={part.name}
    aria-label={label_of(part)}
    placeholder={placeholder_of(part)}
    text={@colored.text}
    lines={@colored.lines}
    cursor_line={@cursor_line}
    on.write={books.type_in(part, value)}
    on.blur={books.end_run(part)}
    on.retrace={_ = attention.retrace(value)}
    on.move={attention.point_at(part, value)}
  />
}

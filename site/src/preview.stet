// The side of the page that shows what the sheet comes to.
import icons { Icon }
import widgets/tabs
import widgets/toasts
import ./attention { Document }
import ./bill { OpenBill }
import ./books
import ./exports { as_message }
import ./summary { Summary }

pub view Preview() {
  <section id="preview" class="preview" aria-label="Preview">
    <div class="toolbar">
      <tabs.Tabs
        id="documents"
        aria-label="What to preview"
        items={Document.all}
        selected={attention.document}
        on.select={attention.open_document(value)}
      >
        view label(document) {
          {document.label}
          if document == :summary and books.flagged_count > 0 {
            <span class="badge danger">"{books.flagged_count} flagged"</span>
          }
        }
      </tabs.Tabs>
      if attention.document == :bills and attention.bill_position is some(position) {
        <FlatPicker position={position}/>
      }
    </div>
    <tabs.Panel id="documents" class="tray" key={attention.document.name}>
      if attention.document == :summary {
        <Summary/>
      } else if attention.bill_position is some(position) {
        <div class="hint">
          <p>"Click a charge to see how it was worked out."</p>
          <button type="button" class="link" on.click={copy_bill(position)}>
            "Copy as a message"
          </button>
        </div>
        <OpenBill position={position}/>
      } else {
        <p class="hint">"There will be a bill here for each flat that you list."</p>
      }
    </tabs.Panel>
  </section>
}

action copy_bill(position: Size) {
  skip if running

  (bill, statement) = (books.bills[position], books.statements[position])
  message = as_message(bill, statement, books.letterhead, books.flagged_count)
  if await Clipboard.write(message) {
    toasts.show("The bill is copied, and ready to paste.", kind: :success)
  } else {
    toasts.show("This browser wouldn't copy the bill.", kind: :error)
  }
}

view FlatPicker(position: Size) {
  fn step(by: Int) {
    flats = books.ledger.flats
    attention.choose_flat(flats[(position + by).floor_mod(flats.size)].name)
  }

  <div class="picker">
    <button type="button" class="ghost icon small" aria-label="Previous bill" on.click={step(-1)}>
      <Icon name={icons.chevron_left}/>
    </button>
    <select
      aria-label="Whose bill"
      value={attention.billed_flat else ""}
      on.change={attention.choose_flat(value)}
    >
      for flat in books.ledger.flats {
        <option value={flat.name}>{flat.label()}</option>
      }
    </select>
    <button type="button" class="ghost icon small" aria-label="Next bill" on.click={step(1)}>
      <Icon name={icons.chevron_right}/>
    </button>
  </div>
}

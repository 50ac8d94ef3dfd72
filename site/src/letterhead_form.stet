// What's printed above and below the charges.
import ./books

pub view LetterheadForm() {
  head = books.letterhead

  <div class="letterhead-form">
    <label class="whole-row">
      "Society"
      <input value={head.society} on.input={books.write_letterhead(it => it.society = copy value)}/>
    </label>
    <label class="whole-row">
      "Address"
      <input value={head.address} on.input={books.write_letterhead(it => it.address = copy value)}/>
    </label>
    <label>
      "Bills are for"
      <input
        placeholder="April to June"
        value={head.period}
        on.input={books.write_letterhead(it => it.period = copy value)}
      />
    </label>
    <label>
      "Due by"
      <input
        placeholder="15 April"
        value={head.due}
        on.input={books.write_letterhead(it => it.due = copy value)}
      />
    </label>
    <label class="whole-row">
      "Note on every bill"
      <textarea
        value={head.note}
        on.input={books.write_letterhead(it => it.note = copy value)}
      ></textarea>
    </label>
  </div>
}

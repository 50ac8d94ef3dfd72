// Every bill, one to a page. While this is open, app.css keeps the page behind it out of print.
import widgets/dialog
import ./bill { PrintedBill }
import ./books

pub view PrintRun(on.close) {
  <dialog.Dialog class="print-run" aria-label="Bills to print" on.close={on.close()}>
    <header class="controls">
      <h2>"{books.bills.size.with_noun("bill", "bills")}, one to a page"</h2>
      <button type="button" on.click={on.close()}>"Close"</button>
      <button type="button" class="primary" autofocus on.click={Window.print()}>"Print"</button>
      if books.flagged_count > 0 {
        <p class="alert warning">
          "These are marked as drafts until you've fixed every flagged line."
        </p>
      }
    </header>
    for position, bill in books.bills key bill.flat.name {
      <div class="leaf"><PrintedBill bill={bill} position={position}/></div>
    }
  </dialog.Dialog>
}

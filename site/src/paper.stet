// The parts that the summary and the bills have in common.
import ./books
import ./money { Rupees, in_figures, in_words }

pub view Masthead(kind: Str) {
  head = books.letterhead

  <header class="masthead">
    <h2>{head.society_name()}</h2>
    if not head.address.is_blank() { <p class="muted">{head.address}</p> }
    <p class="kind">{head.heading(kind)}</p>
  </header>
}

pub view Total(label: Str, amount: Rupees) {
  <div class="total">
    <p class="figures"><span>{label}</span><strong>{in_figures(amount)}</strong></p>
    <p class="in-words">{in_words(amount)}</p>
  </div>
}

// Every line that has been left out of the bills, each of which leads back to its place.
import icons { Icon }
import ./attention
import ./books
import ./flagged_lines { FlaggedLine }
import ./money { in_figures }

pub view Flags() {
  if books.flagged_count == 0 { return }
  <section class="flags" aria-label="Flagged lines">
    <h3>
      <Icon name={icons.flag}/>
      " {books.flagged_count.with_noun("line is", "lines are")} not in the bills"
    </h3>
    <ul>
      for flagged in books.flagged key (flagged.part, flagged.number) { <Flag flagged={flagged}/> }
    </ul>
  </section>
}

view Flag(flagged: FlaggedLine) {
  <li>
    <button
      type="button"
      class="link"
      aria-label="Fix {flagged.title}"
      on.click={attention.edit_line(flagged.part, flagged.number)}
    >
      {flagged.title}
    </button>
    <strong class="number">{flagged.total.map(total => in_figures(total)) else ""}</strong>
    <p>{flagged.reason}</p>
  </li>
}

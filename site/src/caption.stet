// The strip under the building, which says how the line under the cursor was understood.
import icons { Icon }
import ./attention
import ./books
import ./wording { describe_flat, describe_posting, describe_split, describe_terms }

pub view Caption() {
  <div class="caption" role="status">
    if attention.expense is some(expense) {
      match expense.line.outcome {
        :accepted(split) => <Said
          title={expense.title()}
          text={describe_split(split, books.ledger.flats)}
        />
        :flagged(problem) => <Flag title="{expense.title()} isn't billed." text={problem.message}/>
      }
    } else if attention.flat_line?.outcome is some(:flagged(problem)) {
      <Flag title="This line is left out." text={problem.message}/>
    } else if attention.listed_flat is some(flat) {
      <Said title="Flat {flat.name}" text={describe_flat(flat)}/>
    } else if attention.account_line is some(line) {
      match line.outcome {
        :accepted(:posting(posting)) => <Said
          title="Flat {posting.flat}"
          text={describe_posting(posting)}
        />
        :accepted(:terms(terms)) => <Said
          title="Interest"
          text="{describe_terms(terms)}, on each flat's arrears less any advance."
        />
        :flagged(problem) => <Flag title="This line isn't counted." text={problem.message}/>
      }
    } else if attention.section == :accounts {
      <p class="muted">
        "Write what a flat owes or has paid, as in “A-101 paid ₹1,500, cheque 104233”."
      </p>
    } else if attention.section == :flats {
      <p class="muted">
        "List one flat to a line, as in “A-101 Anil Kulkarni, 650 sq ft, 1 parking”."
      </p>
    } else {
      <p class="muted">"Put the cursor on an expense to light up the flats that pay it."</p>
    }
  </div>
}

view Said(title: Str, text: Str) {
  <p><strong>"{title}: "</strong>{text}</p>
}

view Flag(title: Str, text: Str) {
  <p class="flag"><Icon name={icons.flag}/><strong>" {title} "</strong>{text}</p>
}

// A line of Expenses, Flats or Accounts, and what has come of it. A remark has none of these.
import ./reader { Mark, Problem }
import ./sheet { Part }

// An expense that's accepted is billed, a flat is listed, and a line of the accounts is counted.
pub type Outcome<T> = accepted(T) | flagged(Problem)

// Lines count from 0.
pub data Line<T> { key number: Int, text: Text, marks: List<Mark>, outcome: Outcome<T> }

// What the margin and the spreadsheet say of a flagged line.
pub table verdict(part: Part) -> Str {
  :expenses or :flats => "Not billed"
  :accounts           => "Not counted"
}

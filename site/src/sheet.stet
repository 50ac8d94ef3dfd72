// All that the treasurer types, which is all that's saved.
import json { Json }

pub data Letterhead {
  society: Text = "",
  address: Text = "",
  period: Text = "",
  due: Text = "",
  note: Text = "",
}

pub Letterhead is Json

pub fn Letterhead.society_name(self) -> Text {
  if @society.is_blank() { "Housing Society" } else { @society }
}

pub fn Letterhead.heading(self, kind: Str) -> Text {
  if @period.is_blank() { kind } else { "{kind} for {@period}" }
}

pub data Sheet {
  expenses: Text,
  flats: Text,
  accounts: Text = "",
  letterhead: Letterhead = Letterhead {},
}

pub Sheet is Json

// The parts that are written a line at a time.
pub type Part = expenses | flats | accounts

pub fn Sheet.write(edit self, part: Part, text: Str) {
  // The other parts stay as they were.
  claim part == :expenses or @expenses == old @expenses
  claim part == :flats or @flats == old @flats
  claim part == :accounts or @accounts == old @accounts
  claim @letterhead == old @letterhead
  claim @text_of(part) == text

  match part {
    :expenses => @expenses = text
    :flats => @flats = text
    :accounts => @accounts = text
  }
}

pub fn Sheet.text_of(self, part: Part) -> Str {
  match part {
    :expenses => @expenses
    :flats => @flats
    :accounts => @accounts
  }
}

// Unlike `Str.lines`, this keeps an empty last line, where the cursor can be.
pub fn lines_of(text: Str) -> List<Text> { text.split('\n').list().map(line => Text(line)) }

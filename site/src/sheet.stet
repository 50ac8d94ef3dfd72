// All that the treasurer types, which is all that's saved.
import json { Json }

pub data Letterhead {
  society: Text = "",
  address: Text = "",
  period: Text = "",
  due: Text = "",
  note: Text = "",
}

pub Letterhead is Json

pub fn Letterhead.society_name(self) -> Text {
  if @society.is_blank() { "Housing Society" } else { @society }
}

pub fn Letterhead.heading(self, kind: Str) -> Text {
  if @period.is_blank() { kind } else { "{kind} for {@period}" }
}

pub data Sheet { expenses: Text, flats: Text, letterhead: Letterhead = Letterhead {} }
pub Sheet is Json

// Unlike `Str.lines`, this keeps an empty last line, where the cursor can be.
pub fn lines_of(text: Str) -> List<Text> { text.split('\n').list().map(line => Text(line)) }

// The earlier texts of one field, for undo and redo.
import extra/undo

// A field's text, cut where its cursor is.
pub data Draft { before: Text = "", after: Text = "" }

pub fn Draft.text(self) -> Text { @before + @after }

// A run of keys that type, or of keys that erase, is undone together. A paste or a cut is `other`.
pub type Stroke = typed | erased | other

pub data Edit { stroke: Stroke, draft: Draft }

pub type Way = back | forward

pub type History {
  steps: undo.History<Draft> = undo.History<Draft>.new(),
  latest: Draft = Draft {},
  run: Stroke = :other,
}

pub fn History.new() -> History { History {} }

pub fn History.record(edit self, text_before: Str, take change: Edit) {
  Edit { stroke, draft } = take change
  if draft.text() == text_before { return }
  if stroke != @run or not goes_on(stroke, @latest, draft) {
    // The cursor comes back to the end of whatever the edit replaced.
    after = if text_before.ends_with(draft.after) { copy draft.after } else { "" }
    @steps.record(Draft { before: text_before.trim_suffix(after), after })
  }

  (@latest, @run) = (draft, stroke)
}

// Whether a key was pressed just where the last one left the cursor, with nothing selected.
fn goes_on(stroke: Stroke, last: Draft, next: Draft) -> Bool {
  match stroke {
    :typed => next.after == last.after and next.before.starts_with(last.before)
    :erased => (next.after == last.after or next.before == last.before)
      and next.text().char_count() + 1 == last.text().char_count()
    :other => false
  }
}

pub fn History.end_run(edit self) { @run = :other }

// Returns what the field should now hold, or none if there's no step that way.
pub fn History.retrace(edit self, way: Way) -> Draft? {
  @end_run()
  has_moved = match way {
    :back => @steps.undo(edit @latest)
    :forward => @steps.redo(edit @latest)
  }

  if has_moved { @latest } else { none }
}

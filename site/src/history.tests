// Each edit is written as the text that it leaves, with a "|" for the cursor.
fn steps_back(start: Str, edits: [(Stroke, Text)]) -> List<Text> {
  var history = History(), text: Text = start, steps = List<Text>()
  for (stroke, written) in edits {
    (before, some(after)) = written.cut('|') else panic("it has a cursor")
    history.record(text, Edit { stroke, draft: Draft { before, after } })
    text = before + after
  }

  while history.retrace(:back) is some(draft) { steps.push("{draft.before}|{draft.after}") }

  steps
}

test "a run of typing is one step, and so is a run of erasing" {
  expect steps_back("az", [
    (:typed, "aब|z"), (:typed, "aबc|z"), (:erased, "aब|z"), (:erased, "a|z"),
  ]) == ["aबc|z", "a|z"]
  expect steps_back("abcz", [(:erased, "a|cz"), (:erased, "a|z")]) == ["ab|cz"]
}

test "a key somewhere else, or over a selection, begins a new step" {
  expect steps_back("az", [(:typed, "ab|z"), (:typed, "abzc|")]) == ["abz|", "a|z"]
  expect steps_back("a", [(:typed, "ab|"), (:typed, "x|")]) == ["ab|", "a|"]
  expect steps_back("abc", [(:erased, "ab|"), (:erased, "|")]) == ["ab|", "abc|"]
}

test "each paste is a step, unless it changes nothing" {
  expect steps_back("", [(:other, "a|"), (:other, "ab|"), (:other, "ab|"), (:typed, "abc|")])
    == ["ab|", "a|", "|"]
}

test "typing after an undo can itself be undone, and ends what could be redone" {
  var history = History()
  history.record("", Edit { stroke: :typed, draft: Draft { before: "a" } })
  expect history.retrace(:back) == Draft {}
  history.record("", Edit { stroke: :typed, draft: Draft { before: "b" } })
  expect history.retrace(:forward) is none
  expect history.retrace(:back) == Draft {}
}

test "whatever the edits, undo leads back to the first text, and redo to the last" (
  start: Text,
  edits: List<Edit>,
) {
  var history = History(), text = copy start
  for change in edits {
    history.record(text, change)
    text = change.draft.text()
  }

  last = copy text
  for (way, end) in [(Way.back, start), (Way.forward, last)] {
    while history.retrace(way) is some(draft) { text = draft.text() }

    expect text == end
  }
}

// A textarea whose text is clear, over a colored copy. So typing and input methods are the
// browser's own.
import browser
import ./coloring { ColoredLine, Piece }
import ./history { Draft, Edit, Stroke, Way }

table stroke_of(input_type: Str) -> Stroke {
  "insertText" or "insertLineBreak" or "insertCompositionText" => :typed
  "deleteContentBackward" or "deleteContentForward" => :erased
  else => :other
}

pub view Editor(
  text: Text,
  lines: [ColoredLine],
  cursor_line: Int,
  on.write: Edit,
  on.retrace: Way,
  on.move: Int,
  ...textarea,
) {
  fn report_edit(written: Str, input: TextEvent) {
    cursor = input.selection.map(ends => ends.1) else written.size
    draft = Draft { before: written[..cursor], after: written[cursor..] }
    on.write(Edit { stroke: stroke_of(input.input_type), draft })
  }

  // The browser's menus have an Undo too, which mustn't use the browser's history.
  fn take_over_undo(input: TextEvent) {
    if input.input_type is not ("historyUndo" | "historyRedo") { return }
    input.prevent_default()
    on.retrace(if input.input_type == "historyUndo" { :back } else { :forward })
  }

  fn report_cursor(field: HTMLTextAreaElement) {
    if not field.matches(":focus") { return }
    is_backward = field.selection_direction == :backward
    before = String.slice(
      field.value,
      0,
      if is_backward { field.selection_start } else { field.selection_end },
    )
    on.move(before.bytes.count(byte => byte == '\n'))
  }

  fn follow_cursor(field: HTMLTextAreaElement) {
    document.on_selectionchange(_ => report_cursor(field))

    // The selection doesn't change when a click returns to the same place, or always at a deletion.
    field.on_click(_ => report_cursor(field))
    field.on_keyup(_ => report_cursor(field))
    field.on_input(_ => report_cursor(field))
  }

  <div class="editor">
    <div class="page">
      <div aria-hidden="true">
        for number, line in lines key number {
          <div
            id="line-{number}"
            class="line is-{line.status.name}"
            class.current={number == cursor_line}
          >
            <span class="line-number">"{number + 1}"</span>
            <span class="words"><Pieces pieces={line.pieces}/></span>
            <span class="margin">{line.note}</span>
          </div>
        }
      </div>
      <textarea
        spellcheck="false"
        autocapitalize="off"
        value={text}
        on.beforeinput={take_over_undo(event)}
        on.input={report_edit(value, event)}
        on.mount={follow_cursor(element)}
        ...
      ></textarea>
    </div>
  </div>
}

pub view Pieces(pieces: [Piece]) {
  for i, piece in pieces key i {
    if piece.role is some(role) {
      <span class="as-{role.name}">{piece.text}</span>
    } else {
      {piece.text}
    }
  }
}

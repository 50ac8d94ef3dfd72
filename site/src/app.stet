import icons { Icon }
import extra/panes { Pane, Panes }
import widgets/dialog
import widgets/shortcuts
import widgets/toasts
import widgets/tooltips
import ./attention
import ./books
import ./desk { Desk }
import ./file_menu { FileMenu }
import ./history { Way }
import ./preview { Preview }
import ./print_run { PrintRun }
import ./unreadable { UnreadableNotices }

// A whole sheet is only replaced once the treasurer has agreed to it.
claim before books.replace_sheet(_) { dialog.confirm returned true }

// A period is only closed once its copy has been offered, and if no tab has changed it meanwhile.
claim before file_menu.open_period(_) {
  file_menu.save_copy called and books.has_changed_from returned false
}

// Apart from being replaced, it's only changed by way of the four parts that can be typed in.
// The last two here save to another slot.
claim never uses Storage.set except [
  books.replace_sheet,
  books.write_part,
  books.write_letterhead,
  unreadable.keep,
  unreadable.dismiss,
]

const sides = [
  Pane { label: "Sheet", least: 420 },
  Pane { label: "Preview", size: 560, least: 420 },
]

// Any narrower, and the preview goes under the sheet. The style sheets use the same width.
const narrow_window = "(max-width: 56rem)"

var is_narrow = Window.matches_media(narrow_window)

task follow_window_size {
  loop {
    await Window.wait_for(["resize"])
    @is_narrow = Window.matches_media(narrow_window)
  }
}

// The whole page listens, since the focus is on a part's tab when that part has just been opened.
fn undo_by_key(key: KeyEvent) {
  way: Way = match shortcuts.keys_of(key) else "" {
    "mod+z" => :back
    "mod+shift+z" => :forward
    "mod+y" if key.ctrl => :forward
    else => return
  }

  if attention.retrace(way) { key.prevent_default() }
}

view Page() {
  var is_printing = false

  <div class="app" on.keydown={undo_by_key(event)}>
    <TopBar on.print={@is_printing = true}/>
    <div><UnreadableNotices/></div>
    <main class.behind-bills={@is_printing}>
      if @is_narrow {
        <Desk/>
        <Preview/>
      } else {
        <Panes panes={sides}>
          view pane(index) {
            if index == 0 { <Desk/> } else { <Preview/> }
          }
        </Panes>
      }
    </main>
    if @is_printing { <PrintRun on.close={@is_printing = false}/> }
    <dialog.ConfirmDialog/>
    <toasts.ToastList/>
    <tooltips.Tooltips/>
  </div>
}

view TopBar(on.print) {
  <header class="top-bar">
    <h1><Icon name={icons.building_2}/>"Charge Sheet"</h1>
    <p class="wide-only">
      "Write how each expense is shared. Every flat gets its bill, exact to the paisa."
    </p>
    <div class="actions">
      <FileMenu/>
      <button type="button" class="primary" disabled={books.bills.is_empty()} on.click={on.print()}>
        <Icon name={icons.printer}/>"Print bills"
      </button>
    </div>
  </header>
}

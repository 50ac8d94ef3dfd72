// Owns up to a kept sheet that couldn't be read, and offers its text.
import browser
import json { Json }
import storage

// The next edit is saved over such a text, so it's kept here until its notice is dismissed.
data Undismissed { texts: List<Text> = [] }
Undismissed is Json

live saved = storage.slot("unreadable sheets", Undismissed {}, shows_notice: false)

pub fn keep(text: Str) {
  @saved.change(it => if not it.texts.has(text) { it.texts.push(text) })
}

pub fn dismiss(text: Str) { @saved.change(it => it.texts.retain(other => other != text)) }

pub view UnreadableNotices() {
  for text in @saved.value.texts {
    <section class="alert warning unreadable" role="alert">
      <p>
        <strong>"The sheet that was kept in this browser couldn't be read."</strong>
        " The example was opened in its place. Download its text before you dismiss this, to copy your lines from."
      </p>
      <button
        type="button"
        class="small"
        on.click={Files.download(File([text], "Unreadable charge sheet.txt"))}
      >
        "Download its text"
      </button>
      <button type="button" class="ghost small" on.click={dismiss(text)}>"Dismiss"</button>
    </section>
  }
}

// The logbook, as it's kept in the browser. Nothing else may write to the browser's storage.
import storage
import widgets/toasts
import ../rules/logbook { Logbook, is_damaged }
import ./game

const save_key = "logbook"

// Where the text of a damaged save is put aside.
const unread_key = "{save_key}.unread"

// Earlier versions of the page saved here. It's only read, and stands in until the first save.
live old_save = storage.slot(save_key, Logbook(), from_text: Logbook.from_save)

// Only this area outlasts a crash. What a crash took comes back a moment after the page opens, but
// not if something has been saved over it by then.
live saved = storage.slot(
  save_key,
  @old_save.value,
  from_text: Logbook.from_save,
  area: :unsent,
  on.outside_change: game.follow_save(),
)

// Until that moment has passed, the game is played on this copy, and nothing is saved.
var draft: Logbook? = @saved.value

// The latest text that this page wrote or looked over, which needn't be looked over again.
var known_text: Text? = none

pub live logbook = @draft else @saved.value

pub fn change(make_change: pure fn(edit Logbook)) {
  if edit @draft is some(unsaved) { return make_change(edit unsaved) }
  report_damage()
  @saved.change(make_change)
  @known_text = saved_text()
}

task finish_opening {
  opened_on = copy @saved.value

  await wait_for_restore()
  @saved.read_again()
  early = @draft.take() else panic("the page opens once")
  report_damage()

  // If the save has changed, the early moves were made without seeing it, so they're all dropped.
  if early != opened_on {
    change((edit it) => if it == opened_on { it = copy early })
  }

  game.follow_save()
}

// Nothing announces that there was no crash, but a request for any file is only answered after the
// restore. Stet doesn't promise that, so test/opening.mjs checks it. The page has no files.
fn wait_for_restore() { _ = await Storage.get_file("no-such-file") }

// The next save will leave out whatever couldn't be read, so its text is put aside first.
fn report_damage() {
  text = saved_text() else return
  if @known_text == text { return }
  @known_text = text
  if not is_damaged(text) { return }
  _ = Storage.set(:unsent, unread_key, text)
  lost = if Logbook.from_save(text) is none { "Your save" } else { "Part of your save" }
  toasts.show("{lost} couldn't be read.", kind: :warning, duration: 0s)
}

fn saved_text() -> Text? {
  Storage.get(:unsent, save_key) else Storage.get(:local, save_key)
}

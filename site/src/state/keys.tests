import test_tabs { wait }
import ../helpers/steps {
  cursor_words, drawn_crosses, drawn_skaters, hour_shown, ice, message, open_game, point_to,
  press_all, stored_save, tap, tap_sign,
}
import ../rules/hour { Hour }
import ../rules/rink { Rink }

with test_tabs

test "the cursor rides with the disk, and the arrows go by what's seen" {
  tab = open_game()
  press_all(tab, "up up left space right down s t")
  expect cursor_words(tab) == "D2, on the disk: skater"
  press_all(tab, "down down x right p")
  expect cursor_words(tab) == "E4, on fixed ice: ruled out, pencilled skater"
  expect drawn_skaters(tab) == "A1 D2" and drawn_crosses(tab) == "D4"
}

test "the other keys do what the help says" {
  tab = open_game()
  press_all(tab, "h escape m")
  expect tab.is_disabled("Undo")
  press_all(tab, "h m ctrl+z")
  expect tab.is_disabled("Undo") and tab.is_enabled("Redo")
  press_all(tab, "ctrl+shift+z r")
  expect tab.is_enabled("Undo") and tab.name_of(ice()).starts_with("The ice at dusk.")
}

test "a key that's held marks or turns just once" {
  tab = open_game()
  point_to(tab, "A1")
  for key in ["s", "t"] {
    tab.key_down(key)
    for _ in 0..5 { tab.key_repeat(key) }
    tab.key_up(key)
  }

  expect drawn_skaters(tab) == "A1" and hour_shown(tab) == "Noon"
}

test "a cursor that's left outside a smaller rink marks nothing" {
  tab = open_game()
  tab.click("Cove 6×6")
  press_all(tab, "down down down down down down")
  tab.click("Pond 5×5")
  tab.press("s")
  expect message(tab)[0] == "0 of 6 skaters seated"
}

// The diagonal has fixed ice and the disk, and meets every row and column.
test "the keys do all that a tap does, with each tool and on every sign" {
  set_time_limit(120s)
  rink = each(Rink.all)
  (mouse, keyboard) = (open_game(browser: "mouse"), open_game(browser: "keyboard"))
  for tab in [mouse, keyboard] {
    tab.press_in("{rink.title} {rink.side}×{rink.side}", "enter")
    tab.press_in(Hour.after(Int(rink) + 1).title, "enter")
  }

  wait(2s)
  for at in 0..rink.side {
    for tab in [mouse, keyboard] { tab.press_in(Tool.all[at % 3].title, "enter") }
    press_all(keyboard, if at == 0 { "down" } else { "down right" })
    (row, column) = ("{at + 1}", "ABCDEFGH"[at..at + 1])
    for key in ["space", "shift+left", "shift+up"] {
      match key {
        "space" => tap(mouse, "{column}{row}", rink: rink)
        "shift+left" => tap_sign(mouse, row, rink: rink)
        else => tap_sign(mouse, column, rink: rink)
      }

      keyboard.press(key)
      expect message(keyboard) == message(mouse)
      expect stored_save(keyboard) == stored_save(mouse)
    }
  }
}

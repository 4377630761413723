import test_tabs { BrowserTab, wait }
import ../helpers/steps {
  cursor_words, drawn_skaters, ice, marks_on, open_game, pixel_of, point_to, side_of, tap,
  turn_disk_to,
}
import ../rules/rink { Rink }

with test_tabs

fn drag_through(tab: BrowserTab, places: Str) {
  for index, place in places.words().list() {
    point_to(tab, place)
    if index == 0 { tab.pointer_down() }
  }
}

test "dragging the disk turns it either way, and marks nothing" {
  tab = open_game()
  tap(tab, "B2")
  drag_through(tab, "C2 D2 D3 D4 C4")
  tab.pointer_up()
  expect drawn_skaters(tab) == "D4" and tab.name_of(ice()).starts_with("The ice at dusk.")
  drag_through(tab, "C2 B2 B3")
  tab.pointer_up()
  expect drawn_skaters(tab) == "D2" and tab.name_of(ice()).starts_with("The ice at noon.")
}

test "the disk stays where it's held, but the fixed ice can't be dragged" {
  tab = open_game()
  tap(tab, "C2")
  drag_through(tab, "C1 E1 E3")
  tab.pointer_up()
  expect drawn_skaters(tab) == "C2"
  drag_through(tab, "C2 D2")
  expect drawn_skaters(tab) == ""
}

test "after an interrupted drag the disk settles, and a finger still marks" {
  tab = open_game()
  tap(tab, "B2")
  (from, to) = (pixel_of(tab, "C2"), pixel_of(tab, "E4"))
  tab.finger_down(ice(), from.0, from.1)
  tab.finger_move(ice(), to.0, to.1)
  tab.cancel_touch()
  expect drawn_skaters(tab) == "D2"
  tab.tap(ice())
  expect drawn_skaters(tab) == "D2 C3"
}

test "a tap as a turn begins marks the spot that was drawn there" {
  tab = open_game()
  wait(1s)
  tab.click("Turn")
  tap(tab, "B2")
  expect drawn_skaters(tab) == "D2"
}

test "the disk turns under a resting mouse, and a key marks the spot that has come there" {
  tab = open_game()
  tap(tab, "B2")
  tab.press("t")
  wait(2s)
  expect cursor_words(tab) == "B2, on the disk: open"
  tab.press("x")
  tab.click("Dawn")
  expect marks_on(tab) == "B2 skater, B4 cross"
}

test "on every rink, the pointer finds each place of a turned disk" {
  set_time_limit(120s)
  (rink, button) = each(
    (Rink.pond, "Pond 5×5"),
    (Rink.cove, "Cove 6×6"),
    (Rink.lake, "Lake 7×7"),
    (Rink.fjord, "Fjord 8×8"),
  )
  tab = open_game()
  tab.click(button)
  turn_disk_to(tab, "Noon")
  for letter in "ABCDEFGH"[..side_of(rink)].chars {
    for row in 1..=side_of(rink) {
      point_to(tab, "{letter}{row}", rink: rink)
      expect cursor_words(tab).starts_with("{letter}{row},")
    }
  }
}

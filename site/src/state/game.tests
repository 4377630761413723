// Moves, Undo and Redo, and going from one puzzle to another.
import test_tabs
import ../helpers/saves { save_of_marks }
import ../helpers/steps {
  click_all, drawn_notes, drawn_skaters, hour_shown, ice, marks_on, message, open_game,
  open_on_save, pixel_of, point_to, press_all, right_click, tap, tap_sign, tool_in_hand,
  turn_disk_to,
}

with test_tabs

test "a right click, the S and X keys and Mark it each make their own mark, even with the pencil" {
  set_time_limit(120s)
  tab = open_game()
  tab.click("Pencil")
  right_click(tab, pixel_of(tab, "A1"))
  for (place, key) in [("B1", "s"), ("A2", "x")] {
    point_to(tab, place)
    tab.press(key)
  }

  tab.click("Hint")
  expect message(tab)[1].starts_with("Row 2 at dusk needs 2 skaters.")
  click_all(tab, ["Mark it", "Dawn"])
  expect marks_on(tab) == "A1 cross, B1 skater, A2 cross, E2 skater, C4 skater"
  expect tool_in_hand(tab) == "Pencil"
}

test "undo and redo change the marks, and leave the disk where it is" {
  tab = open_game()
  tap(tab, "B2 A1")
  tab.click("Turn")
  tab.click("Undo")
  expect drawn_skaters(tab) == "D2"
  tab.click("Turn")
  tab.click("Redo")
  expect drawn_skaters(tab) == "A1 D4" and tab.is_disabled("Redo")
}

test "a refused skater isn't a move to undo" {
  tab = open_game()
  tap(tab, "A1 B1")
  tab.click("Undo")
  expect message(tab)[0] == "0 of 6 skaters seated" and tab.is_disabled("Undo")
}

test "clearing the ice takes the notes too, and can be undone" {
  tab = open_game()
  tap(tab, "A1")
  tab.click("Pencil")
  tap(tab, "C3")
  tab.click("Clear the ice")
  expect drawn_notes(tab) == "" and tab.is_disabled("Clear the ice")
  tab.click("Undo")
  expect drawn_skaters(tab) == "A1" and drawn_notes(tab) == "C3"
}

test "a solved puzzle takes no marks from a tap, a sign or a key, until it's cleared" {
  tab = open_on_save(save_of_marks("pond", 1, ".S.S. ....S ...S. ..S.. ....S"))
  tap(tab, "A5")
  press_all(tab, "x p h m")
  tap_sign(tab, "B")
  expect message(tab)[0] == "Solved! Light the lanterns" and tab.is_disabled("Undo")
  tab.click("Clear the ice")
  tap(tab, "A5")
  expect drawn_skaters(tab) == "A5"
}

test "each puzzle keeps its own marks, through a reload too" {
  tab = open_game()
  expect tab.is_disabled("Previous puzzle")
  tap(tab, "A1 C3")
  tab.click("Cove 6×6")
  expect tab.is_disabled("Undo") and message(tab)[0] == "0 of 9 skaters seated"
  tab.click("Next puzzle")
  tap(tab, "F6", rink: :cove)
  tab.reload()
  expect tab.is_visible("No. 2") and message(tab)[0] == "1 of 9 skaters seated"
  expect tab.name_of(ice()) == "The ice at dawn. Row 1: 2. Row 2: 3. Row 3: 2. Column B: 2."
  tab.click("Pond 5×5")
  expect tab.is_visible("No. 1") and drawn_skaters(tab) == "A1 C3"
}

// A page test has no middle button, so test/middle_button.mjs goes on from here.
test "pressing the open puzzle's own rink changes nothing" {
  tab = open_game()
  tap(tab, "B2")
  turn_disk_to(tab, "Noon")
  tap_sign(tab, "5")
  tab.click("Pond 5×5")
  expect hour_shown(tab) == "Noon" and marks_on(tab) == "D2 skater"
  expect message(tab)[0] == "Row 5 at noon" and tab.is_enabled("Undo")
}

// The other tests that pin puzzles run native code. This one runs the page's own JavaScript.
test "a saved answer to a rink's last puzzle still solves it, and no puzzle follows" {
  (rink, answer) = each(
    ("pond", "S..S. ..... ...S. ..S.S ...S."),
    ("cove", "S...S. ..S... ...... .S..S. S....S .S..S."),
    ("lake", "...S.S. ....... .S.S.S. ......S .S...S. S...S.S .....S."),
    ("fjord", "S.S....S ....S... ..S..S.S ....S... ..S..... .....S.. S.S.S..S .S....S."),
  )
  tab = open_on_save(save_of_marks(rink, 9999, answer))
  expect tab.is_visible("No. 9999") and message(tab)[0] == "Solved! Light the lanterns"
  expect tab.is_disabled("Next puzzle") and not tab.is_visible("Play another")
}

test "a hint doesn't outlive its puzzle" {
  tab = open_game()
  tab.click("Fjord 8×8")
  tab.click("Hint")
  expect tab.is_visible("Mark it")
  tab.click("Pond 5×5")
  expect not tab.is_visible("Mark it")
}

import test_tabs
import ../helpers { drawn_notes, drawn_skaters, message, open_game, tap }

with test_tabs

test "undo and redo change the marks, and leave the disk where it is" {
  tab = open_game()
  tap(tab, "B2 A1")
  tab.click("Turn")
  tab.click("Undo")
  expect drawn_skaters(tab) == "D2"
  tab.click("Turn")
  tab.click("Redo")
  expect drawn_skaters(tab) == "A1 D4" and tab.is_disabled("Redo")
}

test "a refused skater isn't a move to undo" {
  tab = open_game()
  tap(tab, "A1 B1")
  tab.click("Undo")
  expect message(tab)[0] == "0 of 6 skaters seated" and tab.is_disabled("Undo")
}

test "clearing the ice takes the notes too, and can be undone" {
  tab = open_game()
  tap(tab, "A1")
  tab.click("Pencil")
  tap(tab, "C3")
  tab.click("Clear the ice")
  expect drawn_notes(tab) == "" and tab.is_disabled("Clear the ice")
  tab.click("Undo")
  expect drawn_skaters(tab) == "A1" and drawn_notes(tab) == "C3"
}

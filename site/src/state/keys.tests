import test_tabs { BrowserTab, css, role }
import ../helpers { drawn_crosses, drawn_skaters, ice, message, open_game }

with test_tabs

fn press_all(tab: BrowserTab, names: Str) {
  for name in names.words() { tab.press(name) }
}

test "the cursor rides with the disk, and the arrows go by what's seen" {
  tab = open_game()
  press_all(tab, "up up left space right down s t")
  expect tab.texts(css("#cursor")) == ["D2, on the disk: skater"]
  press_all(tab, "down down x right p")
  expect tab.texts(css("#cursor")) == ["E4, on fixed ice: ruled out, pencilled skater"]
  expect drawn_skaters(tab) == "A1 D2" and drawn_crosses(tab) == "D4"
}

test "the other keys do what the help says" {
  tab = open_game()
  press_all(tab, "h escape m")
  expect tab.is_disabled("Undo")
  press_all(tab, "h m ctrl+z")
  expect tab.is_disabled("Undo") and tab.is_enabled("Redo")
  press_all(tab, "ctrl+shift+z r")
  expect tab.is_enabled("Undo") and tab.name_of(ice()).starts_with("The ice at dusk.")
}

test "a cursor that's left outside a smaller rink marks nothing" {
  tab = open_game()
  tab.click("Cove 6×6")
  press_all(tab, "down down down down down down")
  tab.click("Pond 5×5")
  tab.press("s")
  expect message(tab)[0] == "0 of 6 skaters seated"
}

test "keys don't reach the ice from behind the help" {
  tab = open_game()
  tab.click("How to play")
  expect tab.is_visible(role(:dialog))
  tab.press("t")
  tab.click("Back to the ice")
  expect not tab.is_visible(role(:dialog)) and tab.name_of(ice()).starts_with("The ice at dawn.")
}

test "the keys choose the sign of the cursor's row or column, as a tap on it would" {
  tab = open_game()
  press_all(tab, "shift+left shift+up")
  expect message(tab)[0] == "0 of 6 skaters seated"
  press_all(tab, "down down shift+left")
  expect message(tab)[0] == "Row 2 at dawn"
  press_all(tab, "shift+up")
  expect message(tab)[0] == "Smudged out"
  press_all(tab, "up right s shift+up")
  expect message(tab)[0] == "Column B at dawn" and drawn_crosses(tab) == "B3 B5"
}

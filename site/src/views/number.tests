import test_tabs { BrowserTab, css, role }
import ../helpers/steps {
  click_all, cursor_words, drawn_skaters, ice, message, open_game, open_phone, point_to, press_all,
  stored_save, tap,
}

with test_tabs

const field = "Puzzle number"

fn type_number(tab: BrowserTab, typed: Str) {
  tab.click(css("#number"))
  tab.type(field, typed)
}

fn enter(tab: BrowserTab, typed: Str) {
  type_number(tab, typed)
  tab.press("enter")
}

fn refusals(tab: BrowserTab) -> List<Text> { tab.texts(css(".masthead [role=alert]")) }

test "a typed number opens that puzzle on this rink, with the marks that were left on it" {
  set_time_limit(120s)
  tab = open_game()
  click_all(tab, ["Lake 7×7", "Noon"])
  enter(tab, "5000")
  expect tab.is_visible("No. 5000") and message(tab)[0] == "0 of 12 skaters seated"
  expect tab.name_of(ice()) == "The ice at dawn. Row 1: 2. Column A: 2. Column B: 1. Column G: 2."
  tap(tab, "A1", rink: :lake)
  enter(tab, "9999")
  expect tab.is_disabled("Next puzzle") and tab.is_disabled("Undo")
  enter(tab, " 05000 ")
  point_to(tab, "A1", rink: :lake)
  expect cursor_words(tab) == "A1, on fixed ice: skater"
  tab.reload()
  expect tab.is_visible("No. 5000") and message(tab)[0] == "1 of 12 skaters seated"
}

// All that the page says, what it has saved, and the signs that its canvases stand for.
fn state_of(tab: BrowserTab) -> (Text, Text?, Text) {
  (tab.screen(), stored_save(tab), tab.name_of(ice()))
}

test "typing a number does just what stepping to it does" {
  set_time_limit(120s)
  (stepper, typist) = (open_game(browser: "stepper"), open_game(browser: "typist"))
  for tab in [stepper, typist] { tab.click("Cove 6×6") }
  for (arrow, number, place) in [
    ("Next puzzle", "2", "A1"), ("Next puzzle", "3", "F6"), ("Previous puzzle", "2", "A6"),
  ] {
    stepper.click(arrow)
    enter(typist, number)
    for tab in [stepper, typist] { point_to(tab, "A1", rink: :cove) }
    expect state_of(typist) == state_of(stepper)
    for tab in [stepper, typist] {
      tap(tab, place, rink: :cove)
      click_all(tab, ["Turn", "Hint"])
    }
  }
}

test "a refusal, the open puzzle's own number, Escape and Cancel all change nothing" {
  set_time_limit(120s)
  tab = open_game()
  tap(tab, "A1")
  click_all(tab, ["Hint", "Noon"])
  before = state_of(tab)
  for typed in ["0", "10000", "-3", "2.5", "1e3", "sxth", ""] {
    enter(tab, typed)
    expect refusals(tab) == ["That isn't a number from 1 to 9999, so this is still No. 1."]
    tab.press("escape")
    expect state_of(tab) == before
  }

  for (typed, control, key) in [
    ("1", field, "enter"),
    ("7", field, "escape"),
    ("7", "Go", "escape"),
    ("7", "Cancel", "enter"),
  ] {
    type_number(tab, typed)
    tab.press_in(control, key)
    expect state_of(tab) == before and tab.is_focused("No. 1")
  }

  expect tab.name_of(ice()).starts_with("The ice at noon.") and drawn_skaters(tab) == "A1"
  tab.click("Undo")
  expect drawn_skaters(tab) == ""
}

test "the keys alone can mend a refused number, and then play on" {
  tab = open_game()
  tab.press_in("Fjord 8×8", "tab")
  press_all(tab, "enter 0 enter")
  expect refusals(tab).size == 1
  tab.press("7")
  expect refusals(tab) == []
  tab.press("enter")
  expect tab.is_focused("No. 7")
  press_all(tab, "down s")
  expect drawn_skaters(tab) == "A1"
}

test "no key acts on the ice while a number is being typed" {
  set_time_limit(120s)
  tab = open_game()
  tap(tab, "A1 E5")
  click_all(tab, ["Undo", "Hint", "No. 1"])
  point_to(tab, "C3")
  (said, saved, signs) = (message(tab), stored_save(tab), tab.name_of(ice()))
  for control in [field, "Go"] {
    for key in "s x p t r h m left down shift+left shift+up ctrl+z ctrl+shift+z".words() {
      tab.press_in(control, key)
      expect message(tab) == said and tab.name_of(ice()) == signs
      expect stored_save(tab) == saved

      // The browser's own Undo takes the focus from the button back to the field.
      expect tab.is_focused(control) or (key.starts_with("ctrl") and tab.is_focused(field))
    }
  }
}

test "a number that's left unconfirmed opens nothing, and the press that left it still counts" {
  tab = open_game()
  type_number(tab, "7")
  tap(tab, "A1")
  expect tab.is_visible("No. 1") and drawn_skaters(tab) == "A1"
  type_number(tab, "7")
  tab.click("Next puzzle")
  expect tab.is_visible("No. 2")
  type_number(tab, "7")
  tab.click(css("h1"))
  expect tab.is_visible("No. 2")
  type_number(tab, "7")
  tab.press("shift+tab")
  expect tab.is_visible("No. 2") and tab.is_focused(role(:button, "Previous puzzle"))
}

test "a finger alone can go to a number, and it all fits a phone" {
  set_time_limit(120s)
  width = each(320, 390, 650)
  tab = open_phone(width, 640)
  arrow = tab.bounding_box("Previous puzzle")
  tab.tap("No. 1")
  tab.tap("Go")
  expect refusals(tab).size == 1 and tab.is_focused(field)
  expect tab.bounding_box("Previous puzzle") == arrow
  for part in tab.bounding_boxes(css(".masthead :is(button, input, p)")) {
    expect 0.0 <= part.x and part.x + part.width <= F64(width)
  }

  tab.type(field, "9999")
  tab.tap("Go")
  expect tab.is_visible("No. 9999") and tab.bounding_box("Previous puzzle") == arrow
  for target in ["html", "#number"] { expect not tab.overflows_horizontally(css(target)) }
}

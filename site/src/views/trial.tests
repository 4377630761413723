// Trials as they're played on the page, from Suppose to each ending.
// Places are those of the hour that's showing.
import test_tabs { BoundingBox, BrowserTab, css, wait }
import ../helpers/saves { save_of_marks }
import ../helpers/steps {
  click_all, hour_shown, ice, is_waiting, marks_on, message, open_game, open_phone, pixel_of,
  pixel_of_sign, point_to, press_all, right_click, save_unheard, tap, tap_sign, tool_in_hand, touch,
  trial_words, turn_disk_to,
}

with test_tabs

fn endings(tab: BrowserTab) -> List<Text> { tab.texts(css(".endings button")) }

// The marks on cove No. 1 before the trial that most of these tests follow, during it and after it.
const the_start = "D1 cross, A2 pencilled skater, D2 cross, D3 cross, D4 cross, D5 cross, "
  + "D6 cross, F6 pencilled cross"

const the_trial = "D1 firm cross, A2 trial skater, C2 supposed skater, D2 firm cross, "
  + "F2 trial cross, D3 firm cross, D4 firm cross, D5 firm cross, B6 pencilled skater, "
  + "D6 firm cross, F6 pencilled cross"

const the_trial_kept = "D1 cross, A2 skater, C2 skater, D2 cross, F2 cross, D3 cross, D4 cross, "
  + "D5 cross, B6 pencilled skater, D6 cross, F6 pencilled cross"

fn open_start() -> BrowserTab {
  tab = open_game()
  tab.click("Cove 6×6")
  tap_sign(tab, "D", rink: :cove)
  tab.click("Pencil")
  tap(tab, "A2 F6 F6", rink: :cove)
  tab.click("Skater")
  tab
}

fn follow_c2(tab: BrowserTab) {
  tap(tab, "A2", rink: :cove)
  tap_sign(tab, "2", rink: :cove)
  tab.click("Pencil")
  tap(tab, "B6", rink: :cove)
}

fn open_trial() -> BrowserTab {
  tab = open_start()
  tab.click("Suppose")
  tap(tab, "C2", rink: :cove)
  follow_c2(tab)
  tab.click("Noon")
  tab
}

test "a supposition starts a trial, and is named at its place for the hour" {
  set_time_limit(120s)
  tab = open_start()
  expect marks_on(tab, rink: :cove) == the_start and trial_words(tab) == []
  tab.click("Suppose")
  expect is_waiting(tab) and endings(tab) == []
  tap(tab, "C2", rink: :cove)
  expect trial_words(tab) == ["Supposing a skater on C2", "No sign is broken so far."]
  expect tab.is_disabled("Hint") and tab.is_disabled("Suppose")
  expect endings(tab) == ["Keep", "Go back", "Rule it out"]
  follow_c2(tab)
  expect marks_on(tab, rink: :cove) == the_trial and message(tab)[0] == "2 of 9 skaters seated"
  tab.click("Noon")
  expect trial_words(tab) == ["Supposing a skater on E3", "Row 2 at dusk is broken."]
  tab.click("See dusk")
  expect hour_shown(tab) == "Dusk"
}

// The first pond's signs are row 2 and columns B and E at dawn, rows 2 and 5 and column D at noon,
// rows 1 to 3 at dusk, and rows 2 and 4 and column A at midnight.
test "of several broken signs the first is named, whatever the hour that's showing" {
  set_time_limit(120s)
  tab = open_game()
  tab.click("Suppose")
  tab.click("Midnight")
  for (tool, places, named) in [
    ("Skater", "A4", "Row 4 at midnight"),
    ("Skater", "C5 E5", "Row 5 at noon"),
    ("Skater", "E1 E3", "Column E at dawn"),
    ("Cross", "A2", "Row 2 at dawn"),
  ] {
    tab.click(tool)
    tap(tab, places)
    expect trial_words(tab)[1] == "{named} is broken."
  }
}

test "each ending leaves the disk where it is, and one Undo brings back the trial" {
  set_time_limit(120s)
  (ending, left) = each(
    ("Go back", the_start),
    ("Rule it out", the_start.replace("D2 cross", "C2 cross, D2 cross")),
    ("Keep", the_trial_kept),
  )
  tab = open_trial()
  tab.click(ending)
  expect hour_shown(tab) == "Noon" and trial_words(tab) == [] and tab.is_enabled("Suppose")
  tab.click("Dawn")
  expect marks_on(tab, rink: :cove) == left
  tab.click("Undo")
  expect marks_on(tab, rink: :cove) == the_trial
  tab.click("Redo")
  expect marks_on(tab, rink: :cove) == left
}

test "one ending can be undone for another, and Hint finds the mistake in a kept trial" {
  set_time_limit(120s)
  tab = open_trial()
  click_all(tab, ["Go back", "Undo", "Rule it out"])
  expect marks_on(tab, rink: :cove).contains("E3 cross")
  click_all(tab, ["Undo", "Keep", "Hint"])
  expect message(tab)[0] == "Something's amiss"

  // The hint mustn't follow the player back into the trial, and no key asks for another.
  tab.click("Undo")
  press_all(tab, "h m")
  expect message(tab)[0] == "2 of 9 skaters seated" and hour_shown(tab) == "Noon"
}

test "locks and refusals aren't moves, and Undo and Redo step out of a trial and back in" {
  set_time_limit(240s)
  tab = open_trial()
  turn_disk_to(tab, "Dawn")
  for tool in ["Cross", "Skater"] {
    tab.click(tool)
    tap(tab, "D1", rink: :cove)
    expect message(tab)
      == ["Locked", "The cross on D1 is a firm mark, so it's locked until the trial ends."]
    tap(tab, "C2", rink: :cove)
    expect message(tab)
      == ["Locked", "The skater on C2 is the supposition, so it's locked until the trial ends."]
  }

  tap(tab, "A1", rink: :cove)
  expect message(tab)[0] == "Too close" and endings(tab).size == 3
  tab.click("Undo")
  expect marks_on(tab, rink: :cove) == the_trial.replace("B6 pencilled skater, ", "")
  click_all(tab, ["Undo", "Undo", "Undo"])
  expect marks_on(tab, rink: :cove) == the_start and trial_words(tab) == []
  click_all(tab, ["Redo", "Redo", "Redo", "Redo"])
  expect marks_on(tab, rink: :cove) == the_trial
  tab.click("Clear the ice")
  expect marks_on(tab, rink: :cove) == "" and trial_words(tab) == []
  tab.click("Undo")
  expect marks_on(tab, rink: :cove) == the_trial
}

test "a right click supposes a cross, and ruling that out seats a skater" {
  set_time_limit(120s)
  tab = open_start()
  tab.click("Suppose")
  right_click(tab, pixel_of(tab, "C5", rink: :cove))
  tap(tab, "A2 F2", rink: :cove)
  tab.click("Dusk")
  expect trial_words(tab) == ["Supposing a cross on D2", "Row 2 at dusk is broken."]
  tab.click("Rule it out")
  expect marks_on(tab, rink: :cove).contains("D2 skater")
  tab.click("Dawn")
  expect marks_on(tab, rink: :cove) == the_start.replace("D5 cross", "C5 skater, D5 cross")
}

test "a trial stays with its puzzle, through a visit to another and a reload" {
  set_time_limit(120s)
  tab = open_trial()
  tab.click("Next puzzle")
  expect tab.is_disabled("Clear the ice") and trial_words(tab) == []
  tab.click("Previous puzzle")
  tab.reload()
  expect marks_on(tab, rink: :cove) == the_trial
    and hour_shown(tab) == "Dawn"
    and tab.is_disabled("Undo")
  tab.click("Go back")
  expect marks_on(tab, rink: :cove) == the_start
}

test "two tabs share a trial, and its ending" {
  set_time_limit(120s)
  first = open_trial()
  second = open_game()
  expect marks_on(second, rink: :cove) == the_trial
  second.click("Keep")
  first.click("Dawn")
  expect marks_on(first, rink: :cove) == the_trial_kept
    and endings(first) == []
    and first.is_disabled("Undo")
}

test "a tab that missed another's Keep can't go back, and catches up" {
  tab = open_game()
  tab.click("Suppose")
  tap(tab, "A1")
  save_unheard(tab, save_of_marks("pond", 1, "S"))
  tab.click(each("Go back", "Rule it out"))
  expect marks_on(tab) == "A1 skater" and endings(tab) == []
}

test "a refused skater leaves the page waiting, and a cross on a dot is an ordinary move" {
  set_time_limit(120s)
  tab = open_game()
  tap(tab, "B1")
  tab.click("Suppose")
  tap(tab, "C1")
  expect message(tab)[0] == "Too close" and is_waiting(tab)
  tab.press("x")
  expect trial_words(tab) == []
  tab.click("Suppose")
  tab.press("escape")
  tap(tab, "D1")
  expect marks_on(tab) == "B1 skater, C1 cross, D1 skater" and trial_words(tab) == []
}

test "any other move calls the waiting off, and what isn't a move doesn't" {
  set_time_limit(120s)
  tab = open_game()
  press_all(tab, "down right s u t r h shift+left p ctrl+shift+z k b o")
  tab.click("Cross")
  expect is_waiting(tab) and tab.attribute("Suppose", "aria-pressed") == "true"

  // A met sign, a note, a hint's marks, Undo, Redo, a changed skater, and a second press.
  for keys in [
    "shift+up", "down down left p", "h m", "ctrl+z", "ctrl+shift+z", "up up right x", "u",
  ] {
    expect is_waiting(tab)
    press_all(tab, keys)
    expect trial_words(tab) == []
    tab.press("u")
  }

  for button in ["Clear the ice", "Next puzzle", "Cove 6×6", "Suppose"] {
    expect is_waiting(tab)
    tab.click(button)
    expect trial_words(tab) == []
    tab.click("Suppose")
  }
}

test "Suppose swaps the pencil for Skater, so the next tap is the supposition" {
  tab = open_game()
  tab.click("Pencil")
  if each("button", "key") == "button" { tab.click("Suppose") } else { tab.press("u") }
  expect tool_in_hand(tab) == "Skater"
  tap(tab, "A1")
  expect trial_words(tab)[0] == "Supposing a skater on A1"
}

test "Suppose leaves Cross in hand, and the pencil too unless it starts the waiting" {
  tab = open_game()
  click_all(tab, ["Cross", "Suppose"])
  expect tool_in_hand(tab) == "Cross" and is_waiting(tab)
  click_all(tab, ["Pencil", "Suppose"])
  expect tool_in_hand(tab) == "Pencil" and not is_waiting(tab)
  press_all(tab, "u down s")
  tab.click("Pencil")
  tab.press("u")
  expect tool_in_hand(tab) == "Pencil" and endings(tab).size == 3
}

test "another tab's move on the same puzzle calls the waiting off" {
  (first, second) = (open_game(), open_game())
  for tab in [first, second] { tab.click("Suppose") }
  tap(second, "A1")
  wait(1s)
  tap(first, "E5")
  expect marks_on(second) == "A1 supposed skater, E5 trial skater"
}

test "a win keeps the trial, and ruling out a cross can win too" {
  set_time_limit(120s)
  tab = open_game()
  tab.set_reduced_motion(true)
  tap(tab, "B1 D1 E2 D3")
  tab.click("Suppose")
  tap(tab, "C4 E5")
  expect message(tab)[1].ends_with("You've solved 1 puzzle on the pond.")
  expect marks_on(tab) == "B1 skater, D1 skater, E2 skater, D3 skater, C4 skater, E5 skater"
  tab.press("u")
  expect tab.is_disabled("Suppose") and trial_words(tab) == []
  tab.click("Undo")
  expect marks_on(tab)
    == "B1 firm skater, D1 firm skater, E2 firm skater, D3 firm skater, C4 supposed skater"
  click_all(tab, ["Keep", "Suppose", "Cross"])
  tap(tab, "E5")
  tab.click("Rule it out")
  expect message(tab)[0] == "Solved! Light the lanterns"
}

test "a win by Rule it out or by the supposition itself is counted, and is one move" {
  tab = open_game()
  tab.set_reduced_motion(true)
  tap(tab, "B1 D1 E2 D3 C4")
  (keys, undone) = each(("u x o", "Supposing a cross on E5"), ("u s", ""))
  point_to(tab, "E5")
  press_all(tab, keys)
  expect message(tab)[1].ends_with("You've solved 1 puzzle on the pond.") and endings(tab) == []
  tab.click("Undo")
  expect message(tab)[0] == "5 of 6 skaters seated"
    and tab.texts(css(".trial h3")).join("") == undone
}

test "the keys alone start a trial and end it, by a shortcut or by a button" {
  set_time_limit(120s)
  (key, button, left) = each(
    ("k", "Keep", "A1 skater, C1 cross"),
    ("b", "Go back", ""),
    ("o", "Rule it out", "A1 cross"),
  )
  tab = open_game()
  press_all(tab, "u down space right right x {key}")
  expect marks_on(tab) == left
  tab.press("ctrl+z")
  tab.press_in(button, "enter")
  expect marks_on(tab) == left

  // The button has gone, and the keys still work.
  tab.press("ctrl+z")
  expect endings(tab).size == 3
}

// The ice hasn't moved, and the whole of it and of the message are inside the window.
fn expect_all_in_sight(tab: BrowserTab, stage: BoundingBox, heading: Str) {
  expect message(tab)[0] == heading and tab.bounding_box(ice()) == stage
  for part in tab.bounding_boxes(css("#ice, .toolbar button, .message :is(h2, h3, p, button)")) {
    expect 0.0 <= part.x and part.x + part.width <= 390.0
    expect 0.0 <= part.y and part.y + part.height <= 800.0
  }
}

test "a finger alone plays a trial on a phone, with the ice, the endings and each message in sight" {
  set_time_limit(120s)
  tab = open_phone(390, 800)
  stage = tab.bounding_box(ice())
  tab.tap("Suppose")
  expect_all_in_sight(tab, stage, "0 of 6 skaters seated")
  for (at, heading) in [
    (pixel_of(tab, "A4"), "1 of 6 skaters seated"),
    (pixel_of_sign(tab, "E"), "Column E at dawn"),
    (pixel_of_sign(tab, "C"), "Smudged out"),
    (pixel_of(tab, "B2"), "Too close"),
    (pixel_of(tab, "A4"), "Locked"),
  ] {
    touch(tab, at)
    expect endings(tab).size == 3 and tab.is_visible(css(".trial .hour-button"))
    expect_all_in_sight(tab, stage, heading)
  }

  for (ending, left) in [("Keep", "A4 skater"), ("Go back", ""), ("Rule it out", "A4 cross")] {
    tab.tap(ending)
    expect marks_on(tab) == left
    tab.tap("Undo")
  }
}

test "a trial and a sign's report show whole, along with the charts, in windows of every shape" {
  set_time_limit(120s)
  tab = open_game()
  press_all(tab, "u down down down down s up up shift+left")
  expect trial_words(tab)[1] == "Row 4 at midnight is broken." and message(tab).size == 3
  for width in [320, 861, 1280, 1920] {
    for height in [400, 650, 761, 1000] {
      tab.resize(width, height)
      (page, panel) = (tab.bounding_box(css(".carousel")), tab.bounding_box(css(".message")))
      expect panel.y + panel.height <= page.y + page.height
      for target in ["html", ".toolbar", ".tools", ".message", ".endings"] {
        expect not tab.overflows_horizontally(css(target))
      }

      for chart in tab.bounding_boxes(css(".hour canvas")) {
        expect chart.height >= 60.0 and not chart.overlaps(panel)
      }
    }
  }
}

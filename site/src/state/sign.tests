// Choosing a sign: what it says, what it crosses out and whom it seats.
// Places are those of the hour that's showing.
import test_tabs { BrowserTab, css, wait }
import ../helpers/colors
import ../helpers/saves { save_of_marks }
import ../helpers/steps {
  click_all, drawn_crosses, drawn_notes, drawn_rings, drawn_signs, drawn_skaters, hex_at,
  hour_shown, ice, is_in_warm_band, is_waiting, marks_on, message, open_game, open_on_save,
  pixel_of, pixel_of_sign, point_to, press_all, right_click, save_unheard, stored_save, tap,
  tap_sign, tool_in_hand, trial_words, turn_disk_to,
}
import ../rules/board { Board, Mark }
import ../rules/generator { generate }
import ../rules/grid { Spot }
import ../rules/hour { Hour }
import ../rules/knowledge { Knowledge }
import ../rules/logbook { Logbook }
import ../rules/puzzle_id { PuzzleId }

with test_tabs

test "a tapped sign says what it needs, and a met one crosses out the rest of its line" {
  tab = open_game()
  tap(tab, "E1")
  tap_sign(tab, "E")
  expect message(tab)[..2]
    == ["Column E at dawn", "The sign counts 2 skaters. That leaves 1 to seat, on 3 open spots."]
  tap_sign(tab, "E")
  expect message(tab)[0] == "1 of 6 skaters seated"
  tap_sign(tab, "1")
  expect message(tab)[0] == "Smudged out"

  tab.click("Turn")
  tap(tab, "A5")
  tap_sign(tab, "5")
  expect drawn_crosses(tab) == "C5 D5 E5"
  tap(tab, "E5")
  tap_sign(tab, "5")
  expect message(tab)[1] == "The sign counts 1 skater. You've seated 1 too many."
}

test "a tapped sign's line stays lit as the disk turns" {
  tab = open_game()
  tab.click("Noon")
  tap_sign(tab, "2")
  turn_disk_to(tab, "Dusk")
  lit = ["A2", "B2", "B3", "D2", "D3", "D4", "E2"].filter(place => is_in_warm_band(tab, place))
  expect lit == ["A2", "D2", "D3", "D4", "E2"]
}

test "the keys choose the sign of the cursor's row or column, as a tap on it would" {
  tab = open_game()
  press_all(tab, "shift+left shift+up")
  expect message(tab)[0] == "0 of 6 skaters seated"
  press_all(tab, "down down shift+left")
  expect message(tab)[0] == "Row 2 at dawn"
  press_all(tab, "shift+up")
  expect message(tab)[0] == "Smudged out"
  press_all(tab, "up right s shift+up")
  expect message(tab)[0] == "Column B at dawn" and drawn_crosses(tab) == "B3 B5"
}

test "a sign that's tapped as a turn begins is the new hour's, though the old one is still drawn" {
  tab = open_game()
  wait(1s)
  (x, y) = pixel_of_sign(tab, "4")
  smudge = hex_at(tab, ice(), x, y)
  tab.press("r")
  tap_sign(tab, "4")
  expect hex_at(tab, ice(), x, y) == smudge and message(tab)[0] == "Row 4 at midnight"
  expect drawn_crosses(tab) == "A4 B4 C4 D4 E4" and hour_shown(tab) == "Midnight"
  expect hex_at(tab, ice(), x, y) != smudge
}

// Column B is met at dawn. B1 rules out B2 and B4, which leaves B3 and B5 open.
fn open_with_notes_in_column_b() -> BrowserTab {
  tab = open_game()
  tap(tab, "B1")
  tab.click("Pencil")
  tap(tab, "B4 B5")
  tab
}

test "with the pencil in hand, a met sign only lights its line and reports on it" {
  set_time_limit(120s)
  tab = open_with_notes_in_column_b()
  if each("tap", "key") == "tap" { tap_sign(tab, "B") } else { tab.press("shift+up") }
  expect drawn_crosses(tab) == "" and drawn_notes(tab) == "B4 B5"
  expect ["A3", "B3", "B5", "C5"].filter(place => is_in_warm_band(tab, place)) == ["B3", "B5"]
  expect message(tab)[..2] == [
    "Column B at dawn",
    "The sign counts 1 skater. That's met, but its line still has 2 open spots.",
  ]
  tab.click("Undo")
  expect drawn_notes(tab) == "B4" and drawn_skaters(tab) == "B1"
}

test "with Skater or Cross in hand, a met sign crosses out its open spots, over their notes" {
  set_time_limit(120s)
  tab = open_with_notes_in_column_b()
  tab.click(each("Skater", "Cross"))
  tap_sign(tab, "B")
  expect drawn_crosses(tab) == "B3 B5" and drawn_notes(tab) == "B4"
  expect message(tab)[1]
    == "The sign counts 1 skater. That's met, so no spot in its line is left open."
}

test "a sign that the pencil has lit goes out at a second tap, unless that has spots to cross out" {
  tab = open_with_notes_in_column_b()
  for heading in ["Column B at dawn", "1 of 6 skaters seated", "Column B at dawn"] {
    tap_sign(tab, "B")
    expect message(tab)[0] == heading
  }

  tab.click("Cross")
  tap_sign(tab, "B")
  expect drawn_crosses(tab) == "B3 B5" and message(tab)[0] == "Column B at dawn"
}

fn saved_pond(tab: BrowserTab) -> Board {
  logbook = Logbook.from_save(stored_save(tab) else "") else panic("nothing is saved")
  logbook.play_for(PuzzleId { rink: :pond, number: 1 }).board
}

fn firm_marks(board: Board) -> List<(Spot, Mark)> {
  board.rink.spots().map(it => (it, board.marks.at(it))).filter(it => it.1 is :skater | :cross)
}

test "with the pencil, no sign or spot changes a skater or a cross, and each report is true" {
  set_time_limit(120s)
  (hour, is_by_key) = (each(Hour.all), each(false, true))
  tab = open_on_save(save_of_marks("pond", 1, ".S..x .X..S ..s.. .s... .x..X"))
  before = saved_pond(tab)
  (puzzle, known) = (generate(:pond, 1), Knowledge.from_board(before))
  click_all(tab, ["Pencil", hour.title])
  wait(2s)
  for at in 0..5 {
    if is_by_key {
      press_all(tab, if at == 0 { "down" } else { "down right" })
    }

    (row, column) = ("{at + 1}", "{"ABCDE"[at..at + 1]}")
    for (line, name, key) in [
      (Line.row(at), row, "shift+left"),
      (Line.column(at), column, "shift+up"),
    ] {
      if is_by_key { tab.press(key) } else { tap_sign(tab, name) }
      expect firm_marks(saved_pond(tab)) == firm_marks(before)
      clue = puzzle.sign(hour, line) else continue
      if known.standing_of(clue) != :met { continue }
      open = known.open_in(clue).size
      expect message(tab)[1].contains(if open == 0 { "no spot" } else { " {open} open spot" })
    }

    if is_by_key { tab.press("space") } else { tap(tab, column + row) }
    expect firm_marks(saved_pond(tab)) == firm_marks(before)
  }
}

// Dusk's band is violet, and its bare ice has about as much green as red.
fn is_lit_at_dusk(tab: BrowserTab, place: Str) -> Bool {
  wait(1s)
  (x, y) = pixel_of(tab, place)
  seen = tab.color_at(ice(), x + 18.0, y + 18.0)
  Int(seen.r) - Int(seen.g) > 15
}

const the_start = "A1 cross, B1 pencilled skater, C1 cross, D1 pencilled cross, E1 cross"
const row_1_seated = "A1 cross, B1 skater, C1 cross, D1 skater, E1 cross"

const row_1_met: List<Text> = [
  "Row 1 at dusk",
  "The sign counts 2 skaters. That's met, so no spot in its line is left open.",
]

// It's loaded from a save, so there's nothing to undo yet.
fn open_start() -> BrowserTab {
  tab = open_on_save(save_of_marks("pond", 1, "XsXxX"))
  turn_disk_to(tab, "Dusk")
  tab
}

test "a sign seats its last skaters over their notes, in one move" {
  set_time_limit(120s)
  tab = open_start()
  expect marks_on(tab) == the_start and not is_lit_at_dusk(tab, "C1")
  tap_sign(tab, "1")
  expect drawn_skaters(tab) == "B1 D1" and drawn_notes(tab) == "" and hour_shown(tab) == "Dusk"
  expect marks_on(tab) == row_1_seated and message(tab)[..2] == row_1_met
  expect is_lit_at_dusk(tab, "C1") and drawn_signs(tab) == "+uu-- -----"
  tab.click("Undo")
  expect marks_on(tab) == the_start and tab.is_disabled("Undo")
  tab.click("Redo")
  expect marks_on(tab) == row_1_seated and tab.is_disabled("Redo")
}

test "the pencil only lights such a sign, Cross then seats its skaters, and then it goes out" {
  set_time_limit(120s)
  tab = open_start()
  tab.click("Pencil")
  tap_sign(tab, "1")
  expect message(tab)[1] == "The sign counts 2 skaters. That leaves 2 to seat, on 2 open spots."
  expect is_lit_at_dusk(tab, "C1") and marks_on(tab) == the_start and tab.is_disabled("Undo")
  tab.click("Cross")
  tap_sign(tab, "1")
  expect marks_on(tab) == row_1_seated and message(tab)[..2] == row_1_met
  tap_sign(tab, "1")
  expect message(tab)[0] == "2 of 6 skaters seated" and not is_lit_at_dusk(tab, "C1")
  tab.click("Undo")
  expect marks_on(tab) == the_start and tab.is_disabled("Undo")
}

test "a right click chooses a sign as a tap does, with the tool that's in hand" {
  set_time_limit(120s)
  tab = open_game()
  tab.click("Cross")
  tap(tab, "A1 C1 E1")
  tab.click("Pencil")
  turn_disk_to(tab, "Dusk")
  right_click(tab, pixel_of_sign(tab, "1"))
  expect marks_on(tab) == "A1 cross, C1 cross, E1 cross"
  expect message(tab)[1] == "The sign counts 2 skaters. That leaves 2 to seat, on 2 open spots."
  tab.click("Cross")
  right_click(tab, pixel_of_sign(tab, "1"))
  expect marks_on(tab) == row_1_seated
}

test "a sign with a spot to spare marks nothing, and nor does a broken one" {
  set_time_limit(120s)
  tab = open_start()
  tab.click("Cross")
  tap(tab, "E1")
  tab.click("Skater")
  tap_sign(tab, "1")
  expect message(tab)[1] == "The sign counts 2 skaters. That leaves 2 to seat, on 3 open spots."
  expect marks_on(tab) == "A1 cross, B1 pencilled skater, C1 cross, D1 pencilled cross"
  tab.click("Cross")
  tap(tab, "D1 E1")
  tap_sign(tab, "1")
  expect message(tab)[1] == "The sign counts 2 skaters. That leaves 2 to seat, on 1 open spot."
  expect drawn_signs(tab) == "!uu-- -----"
  expect marks_on(tab) == "A1 cross, B1 pencilled skater, C1 cross, D1 cross, E1 cross"
}

test "while Suppose is waiting, a sign's skaters are firm, and call it off" {
  set_time_limit(120s)
  tab = open_start()
  click_all(tab, ["Pencil", "Suppose"])
  expect tool_in_hand(tab) == "Skater" and is_waiting(tab)
  tap_sign(tab, "1")
  expect marks_on(tab) == row_1_seated and trial_words(tab) == []
  expect tab.attribute("Suppose", "aria-pressed") == "false"
}

test "a sign's key seats skaters on a turned disk, and they're saved" {
  set_time_limit(120s)
  tab = open_game()
  tap(tab, "B1 D1")
  turn_disk_to(tab, "Midnight")
  for line in ["4", "A"] { tap_sign(tab, line) }
  point_to(tab, "B2")
  tab.press("shift+left")
  expect drawn_skaters(tab) == "B1 D1 C2 E2"
  tab.reload()
  expect hour_shown(tab) == "Dawn" and drawn_skaters(tab) == "B1 D1 E2 D3"
}

test "a sign that completes the answer shows the win, which keeps any trial, and is one move" {
  set_time_limit(120s)
  (is_in_trial, is_by_key) = each((false, false), (true, true))
  tab = open_game()
  tab.set_reduced_motion(true)
  tap(tab, "B1 D1 E2 D3")
  if is_in_trial { tab.click("Suppose") }
  tap(tab, "C4")
  point_to(tab, "E4")
  tab.press("x")
  before = marks_on(tab)
  if is_by_key { tab.press("shift+up") } else { tap_sign(tab, "E") }
  expect message(tab)[0] == "Solved! Light the lanterns" and trial_words(tab) == []
  expect message(tab)[1].ends_with("You've solved 1 puzzle on the pond.")
  expect marks_on(tab)
    == "B1 skater, D1 skater, E2 skater, D3 skater, C4 skater, E4 cross, E5 skater"
  tab.click("Undo")
  expect marks_on(tab) == before and before.contains("C4 supposed skater") == is_in_trial
}

test "in a trial, a sign's skaters are trial marks" {
  set_time_limit(120s)
  tab = open_game()
  tab.click("Cove 6×6")
  tap_sign(tab, "D", rink: :cove)
  tab.click("Suppose")
  tap(tab, "C2", rink: :cove)
  turn_disk_to(tab, "Dusk")
  tap_sign(tab, "2", rink: :cove)
  expect marks_on(tab, rink: :cove).split_text(", ").list().filter(it => it.contains("trial"))
    == ["A2 trial skater", "D2 trial skater", "F2 trial skater"]
  expect trial_words(tab)[1] == "Row 2 at dawn is broken."
  click_all(tab, ["Go back", "Dawn"])
  expect marks_on(tab, rink: :cove) == "D1 cross, D2 cross, D3 cross, D4 cross, D5 cross, D6 cross"
}

test "a sign seats nobody if two of its skaters would meet" {
  set_time_limit(120s)
  tab = open_on_save(save_of_marks("pond", 1, "sxXXX"))
  turn_disk_to(tab, "Dusk")
  tap_sign(tab, "1")
  expect marks_on(tab) == "A1 pencilled skater, B1 pencilled cross, C1 cross, D1 cross, E1 cross"
  expect tab.is_disabled("Undo") and drawn_signs(tab) == "uuu-- -----"
  expect message(tab) == [
    "Too close",
    "Row 1 at dusk seats nobody, since two of its skaters would meet at dusk, on A1 and B1.",
  ]
  expect is_lit_at_dusk(tab, "C1") and drawn_rings(tab, colors.warning_ring) == "A1 B1"
  tap_sign(tab, "1")
  expect message(tab)[0] == "0 of 6 skaters seated" and not is_lit_at_dusk(tab, "C1")
}

test "a sign that says Too close goes out when it's chosen again, even with the pencil" {
  tab = open_on_save(save_of_marks("pond", 1, "..XXX"))
  turn_disk_to(tab, "Dusk")
  tap_sign(tab, "1")
  expect message(tab)[0] == "Too close"
  for (tool, heading) in [
    ("Pencil", "0 of 6 skaters seated"),
    ("Pencil", "Row 1 at dusk"),
    ("Skater", "Too close"),
  ] {
    tab.click(tool)
    tap_sign(tab, "1")
    expect message(tab)[0] == heading
  }
}

// At dusk, row 2 has B2 and E2 open. The disk carries the first to D2 by midnight.
fn open_with_row_2_too_close() -> BrowserTab {
  tab = open_on_save(save_of_marks("pond", 1, "..... X.... ..... .XX.."))
  turn_disk_to(tab, "Dusk")
  tab
}

test "a sign's skaters are refused for a meeting at another hour, which leaves Suppose waiting" {
  set_time_limit(120s)
  tab = open_with_row_2_too_close()
  tab.click("Pencil")
  tap_sign(tab, "2")
  expect message(tab)[1] == "The sign counts 2 skaters. That leaves 2 to seat, on 2 open spots."
  click_all(tab, ["Cross", "Suppose"])
  tap_sign(tab, "2")
  expect message(tab)[1].ends_with("would meet at midnight, on E2 and D2.")
  expect is_waiting(tab) and tab.is_disabled("Undo") and drawn_skaters(tab) == ""
  tab.click("See midnight")
  expect drawn_rings(tab, colors.warning_ring) == "D2 E2"
}

test "in a trial on a phone, a refused sign isn't named as broken, and its message is in sight" {
  set_time_limit(120s)
  tab = open_with_row_2_too_close()
  tab.resize(390, 800)
  press_all(tab, "u down down down down down x up up up shift+left")
  expect trial_words(tab) == ["Supposing a cross on A5", "No sign is broken so far."]
  expect message(tab)[0] == "Too close"
  for part in tab.bounding_boxes(css("#ice, .message :is(h2, h3, p, button)")) {
    expect 0.0 <= part.x and part.x + part.width <= 390.0
    expect 0.0 <= part.y and part.y + part.height <= 800.0
  }
}

// The save has one puzzle, whose marks are given row by row as they lie at dawn.
fn saved_marks(tab: BrowserTab) -> Text {
  text = stored_save(tab) else panic("nothing is saved")
  (text.cut_text(`"marks":"`).1 else panic("it has marks")).cut('"').0
}

// Every wrong spot is crossed out, and the right ones have notes. No sign counts B8 or G8.
test "signs alone finish the largest rink, each in one move that changes only notes" {
  set_time_limit(120s)
  rows = "s.s....s ....s... ..s..s.s ....s... ..s..... .....s.. s.s.s..s .S....S."
  start = rows.replace(".", "X").replace(" ", "")
  tab = open_on_save(save_of_marks("fjord", 9999, start))
  tab.set_reduced_motion(true)
  var positions: List<Text> = [start]
  for (hour, lines) in [
    ("Dawn", "4 7 C E"), ("Noon", "5 6 A H"), ("Dusk", "2 4 F H"), ("Midnight", "2 4 5 6"),
  ] {
    tab.click(hour)
    for line in lines.words() {
      tap_sign(tab, line, rink: :fjord)
      marks = saved_marks(tab)
      expect marks.replace("S", "s") == start.replace("S", "s")
      if positions.last() != marks { positions.push(marks) }
    }
  }

  expect message(tab)[0] == "Solved! Light the lanterns"
  for earlier in reverse positions[..positions.size - 1] {
    tab.click("Undo")
    expect saved_marks(tab) == earlier
  }

  expect tab.is_disabled("Undo")
}

test "a sign in a tab that missed another's save changes none of that tab's marks" {
  tab = open_start()
  save_unheard(tab, save_of_marks("pond", 1, "XXXxX"))
  tap_sign(tab, "1")
  expect message(tab)[1] == "The sign counts 2 skaters. That leaves 2 to seat, on 1 open spot."
  expect saved_marks(tab).starts_with("XXXxX") and tab.is_disabled("Undo")
}

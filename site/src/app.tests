import test_tabs { BrowserTab, css, wait }
import ./helpers/colors
import ./helpers/steps {
  click_all, color, drawn_crosses, drawn_notes, drawn_open_spots, drawn_rings, drawn_signs,
  drawn_skaters, hex_at, hour_shown, ice, message, open_game, pixel_of, pixel_of_sign,
  places_colored, right_click, tap, tap_sign, touch, turn_disk_to,
}

with test_tabs

test "the first screen has the first pond's signs for dawn" {
  tab = open_game()
  expect tab.name_of(ice()) == "The ice at dawn. Row 2: 1. Column B: 1. Column E: 2."
  expect drawn_signs(tab) == "-a--- -a--a"
}

// Which of some pixels across a sign have ink on them. That tells numerals apart in any font.
fn numeral(tab: BrowserTab, line: Str) -> List<Bool> {
  (x, y) = pixel_of_sign(tab, line)
  offsets = [-12.0, -6.0, 0.0, 6.0, 12.0]
  offsets.flat_map(
    down => offsets.map(across => hex_at(tab, ice(), x + across, y + down) == colors.unmet_numeral)
  )
}

test "signs have the same numeral just when they have the same count" {
  tab = open_game()
  wait(1s)
  (one, two) = (numeral(tab, "2"), numeral(tab, "E"))
  expect one != two and numeral(tab, "B") == one
}

test "a count of 1 is drawn with a stem, and a count of 0 with a hole" {
  tab = open_game()
  wait(1s)
  expect color(tab, -3.25, -1.0) == colors.unmet_numeral
  turn_disk_to(tab, "Midnight")
  expect [0.95, 1.0, 1.05].all(y => color(tab, -3.25, y) == colors.met_sign)
}

test "a tap seats a skater and closes the spots that they'll meet, and another takes them off" {
  tab = open_game()
  tap(tab, "B1")
  expect drawn_skaters(tab) == "B1" and drawn_signs(tab) == "-a--- -+--a"
  expect drawn_open_spots(tab) == "D1 E1 A2 C2 E2 A3 B3 C3 D3 E3 A4 C4 E4 A5 B5 C5 D5 E5"
  expect message(tab)[0] == "1 of 6 skaters seated"
  tap(tab, "B5")
  expect drawn_signs(tab) == "-a--- -!--a"
  tap(tab, "B1 B5")
  expect drawn_skaters(tab) == "" and message(tab)[0] == "0 of 6 skaters seated"
}

test "a skater who would meet another is refused, with the hour and the places" {
  tab = open_game()
  tap(tab, "C2 E3")
  expect drawn_skaters(tab) == "C2"
  expect message(tab)
    == ["Too close", "At noon, that skater would be on E3, right beside the one on D3."]
  tab.click("See noon")
  expect drawn_skaters(tab) == "D3" and drawn_rings(tab, colors.warning_ring) == "D3 E3"
  tap(tab, "A1")
  expect message(tab)[0] == "2 of 6 skaters seated"
}

test "crosses come from their tool or the right button, and a pencil doesn't write over them" {
  tab = open_game()
  right_click(tab, pixel_of(tab, "A2"))
  tab.click("Cross")
  tap(tab, "C3")
  tab.click("Pencil")
  tap(tab, "C3 A5 B5 B5 C5 C5 C5")
  expect drawn_crosses(tab) == "A2 C3" and drawn_notes(tab) == "A5 B5"

  // Only a pencilled cross has pencil in its very middle.
  expect places_colored(tab, [colors.note_pencil]) == "B5"
}

test "it says when everyone is seated wrongly, and when there are too many" {
  tab = open_game()
  tap(tab, "A1 C1 E1 A3 E3 A5")
  expect message(tab)[1].starts_with("Everyone is on the ice, but not every sign agrees.")
  tap(tab, "E5")
  expect message(tab)[1].starts_with("That's too many skaters.")
}

test "each turn carries the disk's marks to that hour's signs, and four restore them" {
  set_time_limit(120s)
  tab = open_game()
  tap(tab, "B2 E5")
  tab.click("Cross")
  tap(tab, "C4")
  tab.click("Pencil")
  tap(tab, "C1 D4")
  for expected in [
    ["D2 E5", "B3", "C1 B4", "-+--+ ---+-"],
    ["D4 E5", "C2", "C1 B2", "uuu-- -----"],
    ["B4 E5", "D3", "C1 D2", "-m-!- +----"],
    ["B2 E5", "C4", "C1 D4", "-+--- -+--a"],
  ] {
    tab.click("Turn")
    expect [drawn_skaters(tab), drawn_crosses(tab), drawn_notes(tab), drawn_signs(tab)] == expected
  }
}

test "quick turns all count, in either direction" {
  tab = open_game()
  tap(tab, "B2")
  click_all(tab, ["Turn back", "Turn back", "Turn back", "Turn"])
  expect drawn_skaters(tab) == "D4"
  expect tab.name_of(ice()) == "The ice at dusk. Row 1: 2. Row 2: 2. Row 3: 1."
}

const first_answer = "B1 D1 E2 D3 C4 E5"

test "the right seating wins, and the disk goes round until it's stopped" {
  set_time_limit(120s)
  tab = open_game()
  tap(tab, first_answer)
  expect message(tab)[1].ends_with("You've solved 1 puzzle on the pond.")
  expect tab.texts(css(".hour small")) == List.filled(4, "3 of 3 met")
  wait(7s)
  expect hour_shown(tab) == "Dusk"
  tab.click("Stop the disk")
  tap(tab, "A5 B1")
  expect drawn_skaters(tab) == "B1 D1 C2 E2 B3 E5"
  tab.click("Start the disk")
  tab.click("Play another")
  wait(4s)
  expect tab.is_visible("No. 2") and hour_shown(tab) == "Dawn"
}

test "undoing the winning move stops the disk, and winning again doesn't count twice" {
  tab = open_game()
  tap(tab, first_answer)
  tab.click("Undo")
  wait(4s)
  expect message(tab)[0] == "5 of 6 skaters seated" and hour_shown(tab) == "Dawn"
  tab.click("Redo")
  expect message(tab)[1].ends_with("You've solved 1 puzzle on the pond.")
  tab.click("Try the cove")
  expect message(tab)[0] == "0 of 9 skaters seated"
}

test "the first game in README.md goes as it says" {
  set_time_limit(120s)
  tab = open_game()
  expect tab.is_visible("No. 1") and message(tab)[0] == "0 of 6 skaters seated"
  turn_disk_to(tab, "Midnight")
  for line in ["4", "A"] { tap_sign(tab, line) }
  expect drawn_crosses(tab) == "A1 A2 A3 A4 B4 C4 D4 E4 A5"
  for (hour, line, skaters) in [
    ("Noon", "2", "E2"),
    ("Dawn", "E", "E2 E5"),
    ("Dusk", "2", "C2 E2 E5"),
    ("Dusk", "1", "B1 D1 C2 E2 E5"),
  ] {
    turn_disk_to(tab, hour)
    tap_sign(tab, line)
    expect drawn_skaters(tab) == skaters
  }

  tap(tab, "B3")
  expect message(tab)[0] == "Solved! Light the lanterns"
}

test "hints alone solve the largest rink" {
  set_time_limit(120s)
  tab = open_game()
  tab.click("Fjord 8×8")
  while tab.is_enabled("Hint") {
    tab.click("Hint")
    tab.click("Mark it")
  }

  expect message(tab)[1].starts_with("All 16 skaters fit every sign")
}

test "it fits a phone, where a finger seats a skater" {
  tab = open_game()
  tab.resize(360, 740, pixel_ratio: 2.0)
  touch(tab, pixel_of(tab, "D4"))
  expect drawn_skaters(tab) == "D4" and not tab.overflows_horizontally(css("html"))
}

test "with reduced motion, a turn takes one frame and a win doesn't start the disk" {
  tab = open_game()
  tab.set_reduced_motion(true)
  tab.click("Turn")
  tab.set_frame_rate(60)
  wait(600ms)
  tab.click("Turn back")
  wait(40ms)

  // These taps would land on the wrong spots if the disk were still on its way.
  tap(tab, first_answer)
  expect tab.is_visible("Start the disk")
}

test "random use never panics" {
  set_time_limit(120s)
  open_game().run_random_steps(60)
}

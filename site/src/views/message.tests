import test_tabs { BrowserTab, css }
import ../helpers/colors
import ../helpers/saves { save_of_marks }
import ../helpers/steps {
  drawn_crosses, drawn_rings, drawn_skaters, ice, is_in_warm_band, message, open_game, open_on_save,
  tap, turn_disk_to,
}

with test_tabs

test "a hint turns to its hour, rings its spots, and marks them only when asked" {
  set_time_limit(120s)
  tab = open_game()
  tab.click("Hint")
  expect message(tab)[1].starts_with("Row 4 at midnight has no skaters")
  expect tab.name_of(ice()).starts_with("The ice at midnight.")
  expect drawn_rings(tab, colors.hint_ring) == "A4 B4 C4 D4 E4" and drawn_crosses(tab) == ""
  tab.click("See dawn")
  tab.click("Mark it")
  expect drawn_crosses(tab) == "B2 B3 A4 B4 E4" and drawn_rings(tab, colors.hint_ring) == ""
}

test "the disk carries its part of a hint's line to other hours" {
  tab = open_game()
  tab.click("Hint")
  turn_disk_to(tab, "Noon")
  lit = ["B1", "B2", "C2", "D2", "B3", "D3", "B5"].filter(place => is_in_warm_band(tab, place))
  expect lit == ["B1", "B2", "C2", "D2", "B5"]
}

test "a hint goes away at the next mark, and the next one finds the mistake" {
  tab = open_game()
  tab.click("Hint")
  tap(tab, "A1")
  expect not tab.is_visible("Mark it")
  tab.click("Hint")
  expect message(tab)[0] == "Something's amiss" and drawn_rings(tab, colors.warning_ring) == "A1"
  tab.click("Take it off")
  expect drawn_skaters(tab) == ""
}

fn go_to_hint(tab: BrowserTab, number: Int) {
  for _ in 1..number {
    tab.click("Hint")
    tab.click("Mark it")
  }

  tab.click("Hint")
}

test "a hint's places are those of the hour that it names, wherever the disk is turned" {
  set_time_limit(120s)
  tab = open_game()
  go_to_hint(tab, 7)
  words = "Row 3 at dusk needs 1 skater. Column B at dawn rules out 1 of its spots."
    + " At noon, 3 of its spots (A3, C3 and E3) would be beside a skater."
    + " It has room only on the ringed spot."
  expect message(tab)[1] == words
  for button in ["See noon", "Turn", "Turn"] {
    tab.click(button)
    expect message(tab)[1] == words
  }

  tab.click("Mark it")
  expect message(tab)[0] == "Solved! Light the lanterns"
}

test "a hint that names many places fits a phone, and so do its buttons" {
  set_time_limit(120s)
  tab = open_game()
  tab.resize(390, 800)
  tab.click("Fjord 8×8")
  go_to_hint(tab, 14)
  words = message(tab)[1]
  expect words.starts_with("Column B at midnight")
  expect words.contains("At dusk, 5 of its spots (B2, B7, C7, E7 and B8) would be beside a skater.")
  for target in ["html", ".message", ".message p"] {
    expect not tab.overflows_horizontally(css(target))
  }

  expect tab.texts(css(".message p, .message button")).size == 5
  expect_whole_message(tab)
}

test "a hint's buttons fit a small laptop's window" {
  set_time_limit(120s)
  tab = open_game()
  tab.resize(1280, 600)
  tab.click("Fjord 8×8")
  go_to_hint(tab, 14)
  expect_whole_message(tab)
}

// Of every puzzle's hints from blank ice, these are the longest with three, four and five buttons.
test "the largest hints show whole, along with the charts, in windows of every shape" {
  set_time_limit(120s)
  (rink, number, hint) = each(("lake", 1285, 7), ("fjord", 3459, 11), ("fjord", 7803, 14))
  tab = open_on_save(save_of_marks(rink, number, ""))
  go_to_hint(tab, hint)
  for width in [320, 861, 1280, 1920] {
    for height in [400, 650, 761, 1000] {
      tab.resize(width, height)
      expect_whole_message(tab)
      (page, panel) = (tab.bounding_box(css(".carousel")), tab.bounding_box(css(".message")))
      expect panel.y + panel.height <= page.y + page.height
      for chart in tab.bounding_boxes(css(".hour canvas")) {
        expect chart.height >= 60.0 and not chart.overlaps(panel)
      }
    }
  }
}

fn expect_whole_message(tab: BrowserTab) {
  panel = tab.bounding_box(css(".message"))
  for part in tab.bounding_boxes(css(".message h2, .message p, .message button")) {
    expect panel.x <= part.x and part.x + part.width <= panel.x + panel.width
    expect panel.y <= part.y and part.y + part.height <= panel.y + panel.height
  }
}

test "a saved win on the largest rink offers no larger one, and its disk is still" {
  answer = ".S.S.S.. ....S..S S..S..S. .....S.. ..S.S.S. ........ ...S.... ..S.S.S."
  tab = open_on_save(save_of_marks("fjord", 1, answer))
  expect message(tab)[1].ends_with("You've solved 1 puzzle on the fjord.")
  expect tab.texts(css(".message button")) == ["Play another", "Start the disk"]
}

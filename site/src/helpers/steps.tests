// Steps for page tests. They work out for themselves where things should be on the canvas.
//
// A place is named as on the page, such as "B3", and a sign for its line, such as "3" or "B". Each
// step is on the pond, unless it's given another rink.
import test_tabs { BrowserTab, TabStorageArea, css, open_blank_tab, open_tab, wait }
import ../rules/rink { Rink }
import ./colors

pub fn ice() -> Text { css("#ice") }

pub fn open_game(browser: Str = "tab") -> BrowserTab {
  tab = open_tab("/", browser: browser)
  tab.set_frame_rate(2)
  tab
}

pub fn open_phone(width: Int, height: Int) -> BrowserTab {
  tab = open_blank_tab()
  tab.add_touch_screen()
  tab.visit("/")
  tab.set_frame_rate(2)
  tab.resize(width, height)
  tab
}

pub fn open_on_save(text: Str, area: TabStorageArea = :unsent) -> BrowserTab {
  tab = open_game()
  tab.store(area, "logbook", text)
  tab.reload()
  tab
}

pub fn stored_save(tab: BrowserTab) -> Text? { tab.stored(:unsent, "logbook") }

// Replaces the save without the page's hearing of it, as when its tab is frozen.
pub fn save_unheard(tab: BrowserTab, text: Str) {
  tab.store(:unsent, "logbook", text, is_heard: false)
}

pub table side_of(rink: Rink) -> Int {
  :pond  => 5
  :cove  => 6
  :lake  => 7
  :fjord => 8
}

// The pixel that's this many spots right of the disk's middle, and below it.
fn pixel(tab: BrowserTab, x: F64, y: F64, rink: Rink = :pond) -> (F64, F64) {
  box = tab.bounding_box(ice())
  scale = (min(box.width, box.height) / (F64(side_of(rink)) + 2.4)).floor()
  (box.width / 2.0 + (x + 0.2) * scale, box.height / 2.0 + (y + 0.2) * scale)
}

pub fn pixel_of(tab: BrowserTab, place: Str, rink: Rink = :pond) -> (F64, F64) {
  middle = F64(side_of(rink) - 1) / 2.0
  pixel(tab, F64(place[0] - 'A') - middle, F64(place[1] - '1') - middle, rink: rink)
}

pub fn pixel_of_sign(tab: BrowserTab, line: Str, rink: Rink = :pond) -> (F64, F64) {
  (is_row, middle) = (line[0].is_digit(), F64(side_of(rink) - 1) / 2.0)
  along = F64(line[0] - if is_row { '1' } else { 'A' }) - middle
  shore = -1.25 - middle
  (x, y) = if is_row { (shore, along) } else { (along, shore) }
  pixel(tab, x, y, rink: rink)
}

pub fn point_to(tab: BrowserTab, place: Str, rink: Rink = :pond) {
  (x, y) = pixel_of(tab, place, rink: rink)
  tab.point_at(ice(), x, y)
}

fn tap_pixel(tab: BrowserTab, at: (F64, F64)) {
  tab.point_at(ice(), at.0, at.1)
  tab.pointer_down()
  tab.pointer_up()
}

pub fn tap(tab: BrowserTab, places: Str, rink: Rink = :pond) {
  for place in places.words() { tap_pixel(tab, pixel_of(tab, place, rink: rink)) }
}

pub fn tap_sign(tab: BrowserTab, line: Str, rink: Rink = :pond) {
  tap_pixel(tab, pixel_of_sign(tab, line, rink: rink))
}

pub fn right_click(tab: BrowserTab, at: (F64, F64)) {
  tab.point_at(ice(), at.0, at.1)
  tab.right_click(ice())
}

// A tap by a finger, where the steps above use the mouse.
pub fn touch(tab: BrowserTab, at: (F64, F64)) {
  tab.finger_down(ice(), at.0, at.1)
  tab.finger_up()
}

pub fn click_all(tab: BrowserTab, buttons: [Str]) {
  for button in buttons { tab.click(button) }
}

pub fn press_all(tab: BrowserTab, keys: Str) {
  for key in keys.words() { tab.press(key) }
}

// This waits for the disk to stop.
pub fn turn_disk_to(tab: BrowserTab, hour: Str) {
  tab.click(hour)
  wait(2s)
}

pub fn hex_at(tab: BrowserTab, canvas: Str, x: F64, y: F64) -> Text {
  color = tab.color_at(canvas, x, y)
  "#{color.r.hex(2)}{color.g.hex(2)}{color.b.hex(2)}"
}

pub fn color(tab: BrowserTab, x: F64, y: F64) -> Text {
  (left, top) = pixel(tab, x, y)
  hex_at(tab, ice(), left, top)
}

// The middles of the pond's signs: the rows', and then the columns'.
fn sign_middles() -> List<(F64, F64)> {
  offsets = [-2.0, -1.0, 0.0, 1.0, 2.0]
  offsets.map(y => (-3.25, y)) + offsets.map(x => (x, -3.25))
}

fn sign_symbol(face: Str) -> Text {
  if colors.unmet_signs.find(face) is some(hour) { return ["a", "n", "u", "m"][hour] }
  if face == colors.met_sign { "+" } else if face == colors.broken_sign { "!" } else { "-" }
}

// Reads the pond's signs by their colors. One that's met is "+", broken "!" and smudged "-". The
// rest have a letter for their hour: dAwn, Noon, dUsk or Midnight.
pub fn drawn_signs(tab: BrowserTab) -> Text {
  wait(2s)
  symbols = sign_middles().map(((x, y)) => sign_symbol(color(tab, x - 0.24, y)))
  symbols.chunks(5).map(half => half.join("")).join(" ")
}

pub fn message(tab: BrowserTab) -> List<Text> { tab.texts(css(".message h2, .message > p")) }

// The places on the pond that have one of these colors, at a pixel this far right of their middle.
pub fn places_colored(tab: BrowserTab, wanted: [Str], right: F64 = 0.0) -> Text {
  wait(2s)
  (left, top) = pixel_of(tab, "A1")
  step = pixel_of(tab, "B1").0 - left
  var found = List<Text>()
  for row in 0..5 {
    for column, letter in ["A", "B", "C", "D", "E"] {
      seen = hex_at(tab, ice(), left + (F64(column) + right) * step, top + F64(row) * step)
      if wanted.has(seen) { found.push("{letter}{row + 1}") }
    }
  }

  found.join(" ")
}

pub fn drawn_skaters(tab: BrowserTab) -> Text { places_colored(tab, colors.coats) }

pub fn drawn_crosses(tab: BrowserTab) -> Text { places_colored(tab, colors.crosses) }

pub fn drawn_notes(tab: BrowserTab) -> Text {
  places_colored(tab, [colors.note_paper], right: 0.11)
}

pub fn drawn_open_spots(tab: BrowserTab) -> Text { places_colored(tab, colors.open_spots) }

pub fn drawn_rings(tab: BrowserTab, ring_color: Str) -> Text {
  places_colored(tab, [ring_color], right: 0.42)
}

// What the cursor says of each place that has a mark or a note, in reading order.
pub fn marks_on(tab: BrowserTab, rink: Rink = :pond) -> Text {
  wait(2s)
  side = side_of(rink)
  var found = List<Text>()
  for row in 1..=side {
    for letter in "ABCDEFGH"[..side].chars {
      point_to(tab, "{letter}{row}", rink: rink)
      said = cursor_words(tab).cut_text(": ").1 else panic("it has a colon")
      if said == "open" or said == "ruled out" { continue }
      found.push("{letter}{row} {said.replace("open, ", "").replace("ruled out, ", "")}")
    }
  }

  found.join(", ")
}

pub fn cursor_words(tab: BrowserTab) -> Text { tab.texts(css("#cursor"))[0] }

pub fn trial_words(tab: BrowserTab) -> List<Text> { tab.texts(css(".trial h3, .trial p")) }

pub fn is_waiting(tab: BrowserTab) -> Bool { trial_words(tab).has("Suppose what?") }

// The toolbar names the hour, and its chart is pressed. The two have to agree.
pub fn hour_shown(tab: BrowserTab) -> Text {
  named = tab.texts(css(".turning strong"))
  expect tab.texts(css(".hour[aria-pressed=true] strong")) == named
  named[0]
}

pub fn tool_in_hand(tab: BrowserTab) -> Text { tab.texts(css(".tools [aria-pressed=true]"))[0] }

// The bands of dawn and noon are all of the ice that's more red than blue.
pub fn is_in_warm_band(tab: BrowserTab, place: Str) -> Bool {
  (x, y) = pixel_of(tab, place)
  seen = tab.color_at(ice(), x + 18.0, y + 18.0)
  seen.r > seen.b
}

// Steps for page tests. They work out for themselves where things should be on the canvas.
import test_tabs { BrowserTab, css, open_tab, wait }

pub fn ice() -> Text { css("#ice") }

pub fn open_game() -> BrowserTab {
  tab = open_tab("/")
  tab.set_frame_rate(4)
  tab
}

// The pixel that's this many spots right of the disk's middle, and below it.
pub fn pixel(tab: BrowserTab, x: F64, y: F64, side: F64 = 5.0) -> (F64, F64) {
  box = tab.bounding_box(ice())
  scale = (min(box.width, box.height) / (side + 2.4)).floor()
  (box.width / 2.0 + (x + 0.2) * scale, box.height / 2.0 + (y + 0.2) * scale)
}

pub fn hex_at(tab: BrowserTab, canvas: Str, x: F64, y: F64) -> Text {
  color = tab.color_at(canvas, x, y)
  "#{color.r.hex(2)}{color.g.hex(2)}{color.b.hex(2)}"
}

pub fn color(tab: BrowserTab, x: F64, y: F64) -> Text {
  (left, top) = pixel(tab, x, y)
  hex_at(tab, ice(), left, top)
}

// The middles of the pond's signs: the rows', and then the columns'.
pub fn sign_middles() -> List<(F64, F64)> {
  offsets = [-2.0, -1.0, 0.0, 1.0, 2.0]
  offsets.map(y => (-3.25, y)) + offsets.map(x => (x, -3.25))
}

table sign_symbol(face: Str) -> Text {
  "#ffab9e" => "a"
  "#ffd95e" => "n"
  "#cfa6ff" => "u"
  "#7fe6c8" => "m"
  "#f2f7f4" => "+"
  "#c81e3a" => "!"
  else      => "-"
}

// Reads the pond's signs by their colors. One that's met is "+", broken "!" and smudged "-". The
// rest have a letter for their hour: dAwn, Noon, dUsk or Midnight.
pub fn drawn_signs(tab: BrowserTab) -> Text {
  wait(1s)
  symbols = sign_middles().map(((x, y)) => sign_symbol(color(tab, x - 0.24, y)))
  symbols.chunks(5).map(half => half.join("")).join(" ")
}

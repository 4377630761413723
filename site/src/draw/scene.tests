// Reads each rink's ice and charts back from their pixels. Positions and colors are written out
// here, and not taken from the code that draws them.
import test_tabs { BrowserTab, TestColor, css, wait }
import ../helpers { coats, cross_colors, hex_at, ice, open_saved_game, pixel_of, swept_colors }
import ../rules/hour { Hour }
import ../rules/rink { Rink }

with test_tabs

// A canvas, the pixel at the middle of its place A1, and the pixels from one place to the next.
data Sheet { tab: BrowserTab, canvas: Text, side: Int, left: F64, top: F64, step: F64 }

// A sharp screen gives the thinnest strokes some pixels of their very own color.
fn open_sharp(rink: Rink, marks: Str) -> BrowserTab {
  tab = open_saved_game(rink.name, 9999, marks)
  tab.set_reduced_motion(true)
  tab.resize(1400, 900, pixel_ratio: 2.0)
  tab
}

fn ice_sheet(tab: BrowserTab, rink: Rink, hour: Hour) -> Sheet {
  tab.click(hour.title)
  wait(1s)
  (left, top) = pixel_of(tab, "A1", side: F64(rink.side))
  step = pixel_of(tab, "B1", side: F64(rink.side)).0 - left
  Sheet { tab, canvas: ice(), side: rink.side, left, top, step }
}

fn chart_sheet(tab: BrowserTab, rink: Rink, hour: Hour) -> Sheet {
  canvas = css(".chart-{hour.name}")
  step = tab.bounding_box(canvas).width / (F64(rink.side) + 1.2)
  Sheet { tab, canvas, side: rink.side, left: 1.65 * step, top: 1.65 * step, step }
}

fn Sheet.hex(self, x: F64, y: F64) -> Text {
  hex_at(@tab, @canvas, @left + x * @step, @top + y * @step)
}

fn Sheet.color(self, x: F64, y: F64) -> TestColor {
  @tab.color_at(@canvas, @left + x * @step, @top + y * @step)
}

fn contrast(a: TestColor, b: TestColor) -> Int {
  (a.r - b.r).abs() + (a.g - b.g).abs() + (a.b - b.b).abs()
}

fn Sheet.rows(self, symbol_at: fn(Sheet, F64, F64) -> Text) -> Text {
  rows = List.filled_by(@side, y => List.filled_by(@side, x => symbol_at(self, F64(x), F64(y))))
  rows.map(row => row.join("")).join(" ")
}

fn mark_on_ice(sheet: Sheet, x: F64, y: F64) -> Text {
  middle = sheet.hex(x, y)
  if coats.has(middle) { return "S" }
  if cross_colors.has(middle) { return "X" }
  if swept_colors.has(middle) { return "o" }
  if sheet.hex(x + 0.11, y) == "#fff0b8" {
    return if middle == "#8a5a14" { "x" } else { "s" }
  }

  // A dot lets the ice show through, so it's found by its edge, between the lines that cross it.
  if contrast(sheet.color(x + 0.022, y + 0.022), sheet.color(x + 0.07, y + 0.07)) > 100 {
    "."
  } else {
    "?"
  }
}

fn mark_on_chart(sheet: Sheet, x: F64, y: F64) -> Text {
  middle = sheet.hex(x, y)
  if coats.has(middle) { return "S" }
  if middle == "#dbe7ff" { return "o" }
  if middle == "#fff0b8" { return "x" }
  if middle == "#8497cc" {
    return if sheet.hex(x + 0.09, y + 0.09) == middle { "X" } else { "." }
  }

  if sheet.hex(x + 0.2, y) == "#fff0b8" { "s" } else { "?" }
}

// A game on each rink, at dawn, noon, dusk and midnight. S is a skater, X is a cross, and s and x
// are pencil notes. An open spot is o, and one that a skater rules out is a dot.
const days = [
  """
    Xo.os   Xo.os   Xo.os   Xo.os
    o.S.o   oxo.o   osXxo   o.oso
    .o.o.   .X.S.   .o.o.   .S.X.
    oxXs.   oso..   o.S..   o.ox.
    xo..S   xo..S   xo..S   xo..S
    """,
  """
    Xo.oso   Xo.oso   Xo.oso   Xo.oso
    o.S..o   o.xo.o   o.oo.o   o.Xo.o
    oo.oX.   ooo.S.   oosox.   o.oso.
    .xosoo   .oso.o   .Xo.oo   .S.ooo
    o.oo..   o.oX..   o..S..   o.ox..
    xoo..S   xoo..S   xoo..S   xoo..S
    """,
  """
    Xo.ooso   Xo.ooso   Xo.ooso   Xo.ooso
    o.S.o.o   o.xoo.o   o.ooo.o   o.Xoo.o
    oo..oX.   ooo..S.   oos.ox.   ooo.so.
    oo.S.oo   oo.S..o   oo.S.oo   o..S.oo
    .xo.soo   .os.ooo   .Xo..oo   .S..ooo
    o.ooo..   o.ooX..   o.o.S..   o.oox..
    xooo..S   xooo..S   xooo..S   xooo..S
    """,
  """
    Xo.oooso   Xo.oooso   Xo.oooso   Xo.oooso
    o.S..o.o   o.ox.o.o   o.oo.o.o   o.oo.o.o
    .o.ooXo.   .osoo.S.   .oo.oso.   .oXo.oo.
    S.oo.ooo   S.o.oo.o   S..S.oxo   S.o.S.oo
    .xo.S..o   .o.S.o.o   .oo.oo.o   ..oo.o.o
    .oso.ooo   .oo.oXoo   .oXoo.oo   .S.oosoo
    o.o.oo..   o.o.oo..   o.o..S..   o.o.xo..
    xoooo..S   xoooo..S   xoooo..S   xoooo..S
    """,
]

fn rows_at(day: Str, hour: Hour) -> Text {
  day.lines().map(line => line.words().list()[Int(hour)]).join(" ")
}

test "the ice and the charts show every mark, open spot and dot where it is at each hour" {
  set_time_limit(120s)
  rink = each(Rink.all)
  day = days[Int(rink)]
  tab = open_sharp(rink, rows_at(day, :dawn).replace("o", "."))
  for hour in Hour.all {
    expect ice_sheet(tab, rink, hour).rows(mark_on_ice) == rows_at(day, hour)
    expect chart_sheet(tab, rink, hour).rows(mark_on_chart) == rows_at(day, hour)
  }
}

// With a cross on every spot, the ice shows close to each one's middle. The disk's is the paler.
test "the disk is drawn under just the spots that it carries" {
  set_time_limit(120s)
  rink = each(Rink.all)
  tab = open_sharp(rink, "X".repeat(rink.side * rink.side))
  (lake, chart) = (ice_sheet(tab, rink, :noon), chart_sheet(tab, rink, :noon))
  carried = rink.spots().filter(it => rink.is_on_disk(it))
  expect rink.spots().filter(it => lake.color(F64(it.column) + 0.14, F64(it.row) + 0.04).r > 0xb8)
    == carried
  expect rink.spots().filter(it => chart.hex(F64(it.column) + 0.14, F64(it.row)) == "#3b5492")
    == carried
}

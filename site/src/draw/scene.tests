// Reads each rink's ice and charts back from their pixels. Positions and colors are written out
// here, and not taken from the code that draws them.
import test_tabs { BrowserTab, TestColor, css, wait }
import ../helpers/colors
import ../helpers/saves { entry_of, save_of, save_of_marks }
import ../helpers/steps { hex_at, ice, open_on_save, pixel_of, tap }
import ../rules/board { Board }
import ../rules/generator { generate }
import ../rules/hint { hint_for }
import ../rules/hour { Hour }
import ../rules/rink { Rink }

with test_tabs

// A canvas, the pixel at the middle of its place A1, and the pixels from one place to the next.
data Sheet { tab: BrowserTab, canvas: Text, side: Int, left: F64, top: F64, step: F64 }

// A sharp screen gives the thinnest strokes some pixels of their very own color.
fn open_sharp(rink: Rink, marks: Str) -> BrowserTab {
  sharpened(open_on_save(save_of_marks(rink.name, 9999, marks)))
}

fn sharpened(tab: BrowserTab) -> BrowserTab {
  tab.set_reduced_motion(true)
  tab.resize(1400, 900, pixel_ratio: 2.0)
  tab
}

fn ice_sheet(tab: BrowserTab, rink: Rink, hour: Hour) -> Sheet {
  tab.click(hour.title)
  wait(1s)
  (left, top) = pixel_of(tab, "A1", rink: rink)
  step = pixel_of(tab, "B1", rink: rink).0 - left
  Sheet { tab, canvas: ice(), side: rink.side, left, top, step }
}

fn chart_sheet(tab: BrowserTab, rink: Rink, hour: Hour) -> Sheet {
  canvas = css(".chart-{hour.name}")
  step = tab.bounding_box(canvas).width / (F64(rink.side) + 1.2)
  Sheet { tab, canvas, side: rink.side, left: 1.65 * step, top: 1.65 * step, step }
}

fn Sheet.hex(self, x: F64, y: F64) -> Text {
  hex_at(@tab, @canvas, @left + x * @step, @top + y * @step)
}

fn Sheet.color(self, x: F64, y: F64) -> TestColor {
  @tab.color_at(@canvas, @left + x * @step, @top + y * @step)
}

fn contrast(a: TestColor, b: TestColor) -> Int {
  (a.r - b.r).abs() + (a.g - b.g).abs() + (a.b - b.b).abs()
}

fn Sheet.rows(self, symbol_at: fn(Sheet, F64, F64) -> Text) -> Text {
  rows = List.filled_by(@side, y => List.filled_by(@side, x => symbol_at(self, F64(x), F64(y))))
  rows.map(row => row.join("")).join(" ")
}

fn mark_on_ice(sheet: Sheet, x: F64, y: F64) -> Text {
  middle = sheet.hex(x, y)
  if colors.coats.has(middle) { return "S" }
  if colors.crosses.has(middle) { return "X" }
  if colors.open_spots.has(middle) { return "o" }
  if sheet.hex(x + 0.11, y) == colors.note_paper {
    return if middle == colors.note_pencil { "x" } else { "s" }
  }

  // A dot lets the ice show through, so it's found by its edge, between the lines that cross it.
  if contrast(sheet.color(x + 0.022, y + 0.022), sheet.color(x + 0.07, y + 0.07)) > 100 {
    "."
  } else {
    "?"
  }
}

fn mark_on_chart(sheet: Sheet, x: F64, y: F64) -> Text {
  middle = sheet.hex(x, y)
  if colors.coats.has(middle) { return "S" }
  if middle == colors.chart_open_spot { return "o" }
  if middle == colors.note_paper { return "x" }
  if middle == colors.chart_cross_or_dot {
    return if sheet.hex(x + 0.09, y + 0.09) == middle { "X" } else { "." }
  }

  if sheet.hex(x + 0.2, y) == colors.note_paper { "s" } else { "?" }
}

// A game on each rink, at dawn, noon, dusk and midnight. S is a skater, X is a cross, and s and x
// are pencil notes. An open spot is o, and one that a skater rules out is a dot.
const days = [
  """
    Xo.os   Xo.os   Xo.os   Xo.os
    o.S.o   oxo.o   osXxo   o.oso
    .o.o.   .X.S.   .o.o.   .S.X.
    oxXs.   oso..   o.S..   o.ox.
    xo..S   xo..S   xo..S   xo..S
    """,
  """
    Xo.oso   Xo.oso   Xo.oso   Xo.oso
    o.S..o   o.xo.o   o.oo.o   o.Xo.o
    oo.oX.   ooo.S.   oosox.   o.oso.
    .xosoo   .oso.o   .Xo.oo   .S.ooo
    o.oo..   o.oX..   o..S..   o.ox..
    xoo..S   xoo..S   xoo..S   xoo..S
    """,
  """
    Xo.ooso   Xo.ooso   Xo.ooso   Xo.ooso
    o.S.o.o   o.xoo.o   o.ooo.o   o.Xoo.o
    oo..oX.   ooo..S.   oos.ox.   ooo.so.
    oo.S.oo   oo.S..o   oo.S.oo   o..S.oo
    .xo.soo   .os.ooo   .Xo..oo   .S..ooo
    o.ooo..   o.ooX..   o.o.S..   o.oox..
    xooo..S   xooo..S   xooo..S   xooo..S
    """,
  """
    Xo.oooso   Xo.oooso   Xo.oooso   Xo.oooso
    o.S..o.o   o.ox.o.o   o.oo.o.o   o.oo.o.o
    .o.ooXo.   .osoo.S.   .oo.oso.   .oXo.oo.
    S.oo.ooo   S.o.oo.o   S..S.oxo   S.o.S.oo
    .xo.S..o   .o.S.o.o   .oo.oo.o   ..oo.o.o
    .oso.ooo   .oo.oXoo   .oXoo.oo   .S.oosoo
    o.o.oo..   o.o.oo..   o.o..S..   o.o.xo..
    xoooo..S   xoooo..S   xoooo..S   xoooo..S
    """,
]

fn rows_at(day: Str, hour: Hour) -> Text {
  day.lines().map(line => line.words().list()[Int(hour)]).join(" ")
}

test "the ice and the charts show every mark, open spot and dot where it is at each hour" {
  set_time_limit(120s)
  rink = each(Rink.all)
  day = days[Int(rink)]
  tab = open_sharp(rink, rows_at(day, :dawn).replace("o", "."))
  for hour in Hour.all {
    expect ice_sheet(tab, rink, hour).rows(mark_on_ice) == rows_at(day, hour)
    expect chart_sheet(tab, rink, hour).rows(mark_on_chart) == rows_at(day, hour)
  }
}

// A skater and a cross are K and Z on a diamond, and * and + on a star. The shapes are told apart
// by a corner, which only the star reaches.
fn Sheet.trial_mark(self, x: F64, y: F64, below: F64) -> Text? {
  face = @hex(x, y + below)
  is_star = @hex(x + 0.27, y - 0.27) == face
  if face != if is_star { colors.star } else { colors.diamond } { return none }
  if colors.coats.has(@hex(x, y)) {
    return if is_star { "*" } else { "K" }
  }

  if @hex(x, y) != if is_star { colors.cross_on_star } else { colors.cross_on_diamond } {
    return "?"
  }

  if is_star { "+" } else { "Z" }
}

fn any_mark_on_ice(sheet: Sheet, x: F64, y: F64) -> Text {
  sheet.trial_mark(x, y, 0.39) else mark_on_ice(sheet, x, y)
}

fn any_mark_on_chart(sheet: Sheet, x: F64, y: F64) -> Text {
  sheet.trial_mark(x, y, 0.31) else mark_on_chart(sheet, x, y)
}

// A trial on the pond, in which A1 and E5 are firm.
const trial_day = """
  Xo..K   Xo..K   Xo..K   Xo..K
  o.*..   oxo..   osZx.   o.os.
  .o.o.   .Z.*.   .o.o.   .*.Z.
  oxZs.   oso..   o.*..   o.ox.
  Zo..S   Zo..S   Zo..S   Zo..S
  """

test "the ice and the charts show trial marks and the supposition by shape, until they're kept" {
  set_time_limit(120s)
  (day, supposed) =
    each((trial_day, 7), (trial_day.replace("*", "K").replace("Zo..S", "+o..S"), 20))
  kept = day.replace("*", "S").replace("K", "S").replace("+", "X").replace("Z", "X")
  (firm, trial) = ("X.... ..... ..... ..... ....S", rows_at(kept, :dawn).replace("o", "."))
  entry = entry_of("pond", 1, marks: firm, trial: trial, supposed: supposed)
  tab = sharpened(open_on_save(save_of([entry])))
  for hour in Hour.all {
    expect ice_sheet(tab, :pond, hour).rows(any_mark_on_ice) == rows_at(day, hour)
    expect chart_sheet(tab, :pond, hour).rows(any_mark_on_chart) == rows_at(day, hour)
  }

  tab.click("Keep")
  wait(1s)
  expect chart_sheet(tab, :pond, :dawn).rows(any_mark_on_chart) == rows_at(kept, :dawn)
  expect ice_sheet(tab, :pond, :dawn).rows(any_mark_on_ice) == rows_at(kept, :dawn)
}

// With a cross on every spot, the ice shows close to each one's middle. The disk's is the paler.
test "the disk is drawn under just the spots that it carries" {
  set_time_limit(120s)
  rink = each(Rink.all)
  tab = open_sharp(rink, "X".repeat(rink.side * rink.side))
  (lake, chart) = (ice_sheet(tab, rink, :noon), chart_sheet(tab, rink, :noon))
  carried = rink.spots().filter(it => rink.is_on_disk(it))
  expect rink.spots().filter(it => lake.color(F64(it.column) + 0.14, F64(it.row) + 0.04).r > 0xb8)
    == carried
  expect rink.spots()
      .filter(it => chart.hex(F64(it.column) + 0.14, F64(it.row)) == colors.chart_disk)
    == carried
}

// No line has room for more than four skaters.
const numeral_shapes = """
  .###.  ###..  ####.  ####.  ..##.
  ##.##  .##..  ...##  ...##  ..##.
  ##.##  .##..  ...##  ...##  .#.#.
  ##.##  .##..  ..##.  .###.  #..#.
  ##.##  .##..  .##..  ...##  #####
  ##.##  .##..  ##...  ...##  #####
  .###.  #####  #####  ####.  ...#.
  """

// Reads a numeral as the shape that it's most like, which doesn't depend on just how a font has it.
fn Sheet.numeral(self, x: F64, y: F64, size: F64) -> Text {
  face = @color(x - 0.48 * size, y)
  var ink = List<(Int, Int)>()
  for down in -6..=6 {
    for across in -5..=5 {
      seen = @color(x + F64(across) * size / 15.0, y + F64(down) * size / 15.0)
      if contrast(seen, face) > 200 { ink.push((across, down)) }
    }
  }

  if ink.is_empty() { return "?" }
  closest = [0, 1, 2, 3, 4].min_by(count => unlikeness(ink, shape_in(numeral_shapes, count)))
    else panic("there are five")
  "{closest}"
}

fn shape_in(shapes: Str, index: Int) -> List<Str> {
  shapes.lines().map(line => line.words().list()[index])
}

// At how many points some ink differs from a shape that's stretched to the same size.
fn unlikeness(ink: [(Int, Int)], shape: [Str]) -> Int {
  (xs, ys) = (ink.map(it => it.0).sorted(), ink.map(it => it.1).sorted())
  (width, height) = (xs[ink.size - 1] - xs[0] + 1, ys[ink.size - 1] - ys[0] + 1)
  var differences = 0
  for y in 0..height {
    for x in 0..width {
      row = shape[(2 * y + 1) * shape.size / (2 * height)]
      is_inked = row[(2 * x + 1) * row.size / (2 * width)] == '#'
      if is_inked != ink.has((xs[0] + x, ys[0] + y)) { differences += 1 }
    }
  }

  differences
}

fn standing_shown(face: Str, hour: Hour) -> Text {
  if face == colors.unmet_signs[Int(hour)] { return "o" }
  if face == colors.met_sign or face == colors.dimmed_sign { return "+" }
  if face == colors.broken_sign { "!" } else { "-" }
}

// The numerals and the standings of signs that are this far from the first row or column.
fn Sheet.signs(self, hour: Hour, distance: F64, size: F64) -> List<Text> {
  var numerals = "", standings = ""
  for index in 0..2 * @side {
    (x, y) = if index < @side { (-distance, F64(index)) } else { (F64(index - @side), -distance) }
    gap = if index == @side { " " } else { "" }
    standing = standing_shown(@hex(x - 0.48 * size, y), hour)
    standings.add(gap + standing)
    numerals.add(gap + if standing == "-" { "-" } else { @numeral(x, y, size) })
  }

  [numerals, standings]
}

// The signs in each of those games: the rows' and then the columns', for each hour. Under each
// numeral, + is met, ! is broken and o is neither.
const signs_of_days = [
  [
    "2---1 -0--- | --1-1 --1-- | -1--- -1-21 | 21-1- -----",
    "o---+ -+--- | --+-+ --o-- | -o--- -o-o+ | oo-o- -----",
  ],
  [
    "-1-2-- -21--- | -1-0-2 2----- | -----2 -2--31 | ---132 2-----",
    "-+-o-- -o+--- | -o-+-o o----- | -----o -o--o+ | ---+oo o-----",
  ],
  [
    "------- --02-42 | -----4- -1--32- | ------- 121---2 | 2-12--- --3----",
    "------- --!o-!o | -----!- -o--oo- | ------- ooo---o | o-oo--- --o----",
  ],
  [
    "---1--4- --4-3--- | ----32-- 2------3 | -2-1---- -----3-3 | -0-303-- --------",
    "---+--o- --o-o--- | ----oo-- o------o | -o-!---- -----o-o | -+-o+o-- --------",
  ],
]

test "the shore and the charts show each sign's numeral, and whether it's met or broken" {
  set_time_limit(120s)
  rink = each(Rink.all)
  tab = open_sharp(rink, rows_at(days[Int(rink)], :dawn).replace("o", "."))
  for hour in Hour.all {
    expected = signs_of_days[Int(rink)].map(day => "{day.split_text(" | ").list()[Int(hour)]}")
    expect ice_sheet(tab, rink, hour).signs(hour, 1.25, 0.44) == expected
    expect chart_sheet(tab, rink, hour).signs(hour, 1.12, 0.7) == expected
  }
}

// How many of the page's pixels there are from the top of a chart's numeral to its foot.
fn Sheet.numeral_height(self, x: F64, y: F64) -> F64 {
  face = @color(x - 0.42, y)
  downs = List.filled_by(21, at => F64(at - 10) * 0.04)
  inked = downs.filter(
    down => [-0.12, 0.0, 0.12].any(across => contrast(@color(x + across, y + down), face) > 200)
  )
  (inked[inked.size - 1] - inked[0]) * @step
}

// The fjord has the most lines, so its numerals are the smallest.
test "on a phone the fjord's numerals are large and whole, and all four charts show with the ice" {
  set_time_limit(120s)
  tab = open_sharp(:fjord, rows_at(days[3], :dawn).replace("o", "."))
  tab.resize(390, 800, pixel_ratio: 2.5)
  wait(1s)
  for hour in Hour.all {
    expected = signs_of_days[3].map(day => "{day.split_text(" | ").list()[Int(hour)]}")
    chart = chart_sheet(tab, :fjord, hour)
    expect chart.signs(hour, 1.12, 0.9) == expected
    for row in 0..8 {
      if expected[0][row] != '-' { expect chart.numeral_height(-1.12, F64(row)) >= 6.5 }
    }

    box = tab.bounding_box(chart.canvas)
    expect box.y + box.height <= 800.0
  }
}

test "a chart dims a sign that has nothing more to tell, and keeps its numeral" {
  tab = open_sharp(:pond, "S..S.")
  wait(1s)
  chart = chart_sheet(tab, :pond, :dawn)
  expect chart.hex(-1.45, 0.0) == colors.dimmed_sign and chart.numeral(-1.12, 0.0, 0.7) == "2"
}

test "a solved puzzle's charts show no open spot and dim every sign, until the win is undone" {
  set_time_limit(120s)
  tab = sharpened(open_on_save(save_of_marks("pond", 1, ".S.S. ....S s..S. ..S.. xX...")))
  tab.click("Suppose")
  tap(tab, "E5")
  wait(1s)
  expect chart_sheet(tab, :pond, :dawn).rows(mark_on_chart) == ".S.S. ....S ...S. ..S.. .X..S"
  for hour in Hour.all {
    chart = chart_sheet(tab, :pond, hour)
    expect chart.rows(mark_on_chart).bytes.all(symbol => "SX. ".has(symbol))
    faces =
      [0.0, 1.0, 2.0, 3.0, 4.0].flat_map(at => [chart.hex(-1.45, at), chart.hex(at - 0.33, -1.12)])
    expect faces.count(face => face == colors.dimmed_sign) == 3
  }

  tab.click("Undo")
  wait(1s)
  expect chart_sheet(tab, :pond, :dawn).rows(mark_on_chart) == ".S.S. o.o.S so.S. o.S.o xX.oo"
}

// The ice just beside each spot, wherever that has been carried. Even a narrow band covers it.
fn Sheet.tints(self, rink: Rink, hour: Hour) -> List<TestColor> {
  places = rink.spots().map(spot => rink.place_of(spot, hour))
  places.map(place => @color(F64(place.column) + 0.18, F64(place.row) + 0.18))
}

test "at each hour, a hint's rings are on the spots that it marks, and its bands on its lines" {
  set_time_limit(120s)
  rink = each(Rink.all)
  hint = hint_for(generate(rink, 9999), Board(rink)) else panic("blank ice has a hint")
  tab = open_sharp(rink, "")
  unlit = Hour.all.map(hour => ice_sheet(tab, rink, hour).tints(rink, hour))
  tab.click("Hint")
  for hour in Hour.all {
    sheet = ice_sheet(tab, rink, hour)
    lit = sheet.tints(rink, hour)
    for index, spot in rink.spots() {
      place = rink.place_of(spot, hour)
      is_ringed = sheet.hex(F64(place.column) + 0.42, F64(place.row)) == colors.hint_ring
      is_in_band = contrast(lit[index], unlit[Int(hour)][index]) > 20
      expect is_ringed == hint.changes.any(change => change.0 == spot)
      expect is_in_band == hint.clues.any(clue => clue.spots.has(spot))
    }
  }
}

// The digits 1 to 8, and the letters A to H.
const label_shapes = [
  """
    #####..  ######.  ######.  ...###.  ######.  ..####.  #######  .#####.
    #####..  #######  #######  ..####.  ######.  .######  #######  ###.###
    ...##..  .....##  ....###  ..####.  ##.....  ##.....  ....###  ##...##
    ...##..  ....###  ....###  .##.##.  ######.  ######.  ....##.  ###.###
    ...##..  ...###.  .#####.  .#..##.  #######  #######  ...###.  .#####.
    ...##..  ..###..  ....###  ##..##.  .....##  ##...##  ...##..  ###.###
    ...##..  .###...  .....##  #######  .....##  ##...##  ..###..  ##...##
    #######  #######  #######  #######  #######  ###.###  ..##...  ###.###
    #######  #######  ######.  ....##.  .#####.  ..####.  .###...  .#####.
    """,
  """
    ..###..  ######.  ..#####  #####..  #######  #######  ..#####  ##...##
    ..###..  #######  .######  ######.  #######  #######  .######  ##...##
    ..###..  ##...##  ###....  ##...##  ##.....  ##.....  ###....  ##...##
    .##.##.  ##..###  ##.....  ##...##  ##.....  ##.....  ##.....  ##...##
    .##.##.  ######.  ##.....  ##...##  #######  #######  ##..###  #######
    .##.##.  ##...##  ##.....  ##...##  ##.....  ##.....  ##..###  ##...##
    #######  ##...##  ###....  ##...##  ##.....  ##.....  ###..##  ##...##
    #######  #######  .######  ######.  #######  ##.....  .######  ##...##
    ##...##  ######.  ..#####  #####..  #######  ##.....  ..#####  ##...##
    """,
]

// Reads a line's name as the digit or letter that it's most like, or as "-" if there's none. The
// snow behind it is on another canvas, and the flakes are white.
fn Sheet.label(self, x: F64, y: F64) -> Text {
  var ink = List<(Int, Int)>()
  for down in -7..=7 {
    for across in -7..=7 {
      seen = @color(x + F64(across) * 0.014, y + F64(down) * 0.014)
      if seen.a > 90 and seen.r < 128 { ink.push((across, down)) }
    }
  }

  if ink.is_empty() { return "-" }
  scores = List.filled_by(16, at => unlikeness(ink, shape_in(label_shapes[at / 8], at % 8)))
  closest = scores.find(scores.sorted()[0]) else panic("the least is among them")
  "12345678ABCDEFGH"[closest..closest + 1]
}

test "the rows are numbered from the top, and the columns are lettered from the left" {
  set_time_limit(120s)
  (rink, rows, columns) = each(
    (Rink.pond, "12345", "ABCDE"),
    (Rink.cove, "123456", "ABCDEF"),
    (Rink.lake, "1234567", "ABCDEFG"),
    (Rink.fjord, "12345678", "ABCDEFGH"),
  )
  tab = open_sharp(rink, "")
  edge = F64(rink.side) + 0.05
  for hour in [Hour.dawn, Hour.noon] {
    sheet = ice_sheet(tab, rink, hour)
    expect List.filled_by(rink.side, row => sheet.label(edge, F64(row))).join("") == rows
    expect List.filled_by(rink.side, column => sheet.label(F64(column), edge)).join("") == columns
  }
}

import test_tabs { BrowserTab, css, wait }
import ../helpers/colors
import ../helpers/steps {
  drawn_skaters, hex_at, hour_shown, open_game, point_to, tap, turn_disk_to,
}

with test_tabs

// Where each hour's chart of the pond has one of these colors. A sign is named for its line.
fn charted(tab: BrowserTab, wanted: [Str], right: F64 = 0.0) -> List<Text> {
  wait(1s)
  middles = [0.53, 1.65, 2.65, 3.65, 4.65, 5.65]
  Hour.all.map(hour => {
    chart = css(".chart-{hour.name}")
    step = tab.bounding_box(chart).width / 6.2
    var found = List<Text>()
    for row, number in ["", "1", "2", "3", "4", "5"] {
      for column, letter in ["", "A", "B", "C", "D", "E"] {
        seen = hex_at(tab, chart, (middles[column] + right) * step, middles[row] * step)
        if wanted.has(seen) { found.push(letter + number) }
      }
    }

    found.join(" ")
  })
}

test "each chart has the skaters where they are at its hour, and that hour's signs" {
  set_time_limit(120s)
  tab = open_game()
  tap(tab, "B2 E5")
  expect charted(tab, colors.coats) == ["B2 E5", "D2 E5", "D4 E5", "B4 E5"]
  unmet = charted(tab, colors.unmet_signs, right: -0.34)
  expect unmet == ["E", "", "1 2 3", "2"]
  expect charted(tab, [colors.broken_sign], right: -0.34) == ["", "", "", "4"]
  expect tab.texts(css(".hour small")) == ["2 of 3 met", "3 of 3 met", "0 of 3 met", "1 broken"]
}

test "the spot under the pointer is followed through the day" {
  tab = open_game()
  turn_disk_to(tab, "Noon")
  point_to(tab, "C2")
  expect charted(tab, [colors.chart_cursor], right: 0.44) == ["B3", "C2", "D3", "C4"]
}

test "pressing an hour turns the disk to it" {
  tab = open_game()
  tap(tab, "B2")
  tab.click("Midnight")
  expect drawn_skaters(tab) == "B4" and hour_shown(tab) == "Midnight"
}

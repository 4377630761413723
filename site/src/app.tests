import test_tabs { BrowserTab, wait }
import ./helpers { color, drawn_signs, hex_at, ice, open_game, pixel, sign_middles }

with test_tabs

test "the first screen has the first pond's signs for dawn" {
  tab = open_game()
  expect tab.name_of(ice()) == "The ice at dawn. Row 2: 1. Column B: 1. Column E: 2."
  expect drawn_signs(tab) == "-a--- -a--a"
}

// Which of some pixels across a sign have ink on them. That tells numerals apart in any font.
fn numeral(tab: BrowserTab, sign: Int) -> List<Bool> {
  (x, y) = pixel(tab, sign_middles()[sign].0, sign_middles()[sign].1)
  offsets = [-12.0, -6.0, 0.0, 6.0, 12.0]
  offsets.flat_map(
    down => offsets.map(across => hex_at(tab, ice(), x + across, y + down) == "#231c3d")
  )
}

test "signs have the same numeral just when they have the same count" {
  tab = open_game()
  wait(1s)
  (one, two) = (numeral(tab, 1), numeral(tab, 9))
  expect one != two and numeral(tab, 6) == one
}

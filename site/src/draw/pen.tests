import test_tabs { BrowserTab, css, wait }
import ../helpers/steps { open_game }

with test_tabs

// Whether a canvas has a pixel of its own across each of the screen's.
fn is_sharp(tab: BrowserTab, canvas: Str, ratio: F64) -> Bool {
  wanted = (tab.bounding_box(css(canvas)).width * ratio).round()
  tab.attribute(css(canvas), "width") == wanted.to_fixed(0)
}

test "a chart stays sharp when the window moves to a sharper screen" {
  tab = open_game()
  wait(1s)
  tab.resize(1280, 800, pixel_ratio: 2.0)
  wait(1s)
  expect is_sharp(tab, ".chart-dawn", 2.0)
}

test "every canvas stays sharp as the window's size changes, or its pixel ratio, or both" {
  set_time_limit(120s)
  canvases = ["#ice", "#backdrop", ".chart-dawn", ".chart-noon", ".chart-dusk", ".chart-midnight"]
  tab = open_game()
  expect tab.count(css("canvas")) == canvases.size
  for (width, ratio) in [
    (1280, 1.0), (1280, 2.0), (1280, 1.25), (700, 1.25), (390, 2.5), (390, 1.0),
  ] {
    tab.resize(width, 800, pixel_ratio: ratio)
    wait(1s)
    expect canvases.filter(canvas => not is_sharp(tab, canvas, ratio)) == []
  }
}

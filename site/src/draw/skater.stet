// Draws a skater, who stands upright with their coat over the origin.
import math { pi, tau }
import ../rules/grid { Spot }
import ./layout { Point, fraction }
import ./light { Light }
import ./pen { Pen }

data Outfit { coat: Literal, wool: Literal }

const outfits = [
  Outfit { coat: "#e2484d", wool: "#ffe08a" },
  Outfit { coat: "#14a08a", wool: "#ff8f7a" },
  Outfit { coat: "#f29a1f", wool: "#3f6fe0" },
  Outfit { coat: "#8f55e0", wool: "#8df0d0" },
  Outfit { coat: "#e8559f", wool: "#fff4e6" },
  Outfit { coat: "#2f7df0", wool: "#ffd24d" },
  Outfit { coat: "#5fa828", wool: "#e2484d" },
]

const complexions = ["#ffd9bd", "#b9794f", "#f0bd94", "#855236", "#dda273"]
const trousers = "#262a4d"

// A skater's clothes go by their spot, so that they can be recognized wherever it's carried.
fn outfit_of(spot: Spot) -> Outfit { outfits[(spot.row * 3 + spot.column) % outfits.size] }

pub fn coat_color(spot: Spot) -> Literal { outfit_of(spot).coat }

pub fn draw_skater(pen: Pen, spot: Spot, light: Light, seconds: F64, is_leaping: Bool = false) {
  number = spot.row * 7 + spot.column
  sway = (1.7 * seconds + F64(number)).sin()
  facing = if number % 3 == 0 { -1.0 } else { 1.0 }
  leap = if is_leaping { leap_at(seconds + 0.83 * F64(number)) } else { 0.0 }
  outfit = outfit_of(spot)
  slant = light.slant()
  pen.oval(Point(0.16 * slant, 0.29), 0.2 + 0.12 * slant.abs(), 0.07)
    .fill(light.on(:shadow, opacity: 0.3))

  // From here on, the origin is where the skate meets the ice.
  pen.at(Point(0.0, 0.28 - 0.2 * (leap * pi).sin()), () => {
    pen.scale(facing * (leap * tau).cos(), 1.0)
    pen.rotate(0.05 + 0.05 * sway)
    draw_leg(pen, 0.0)
    draw_leg(pen, 0.95 + 0.2 * sway)
    draw_coat(pen, outfit, sway)
    pen.at(Point(0.02, -0.58), () => draw_head(pen, outfit, complexions[number % complexions.size]))
  })
}

// How far through a spinning jump a skater is, from 0 to 1. There's one every four seconds.
fn leap_at(seconds: F64) -> F64 { min(fraction(seconds / 4.0) * 6.0, 1.0) }

fn draw_leg(pen: Pen, lift: F64) {
  pen.at(Point(0.02 - 0.07 * lift, -0.24), () => {
    pen.rotate(lift)
    pen.path([Point {}, Point(0.0, 0.16)]).stroke(trousers, 0.075)
    pen.path([Point(0.0, 0.15), Point(0.0, 0.19), Point(0.06, 0.19)]).stroke(trousers, 0.08)
    pen.stroke("white", 0.055)
    pen.path([Point(-0.06, 0.245), Point(0.1, 0.245), Point(0.125, 0.22)]).stroke("#8a97b8", 0.022)
  })
}

fn draw_coat(pen: Pen, outfit: Outfit, sway: F64) {
  for side in [-1.0, 1.0] {
    hand = Point(0.26 * side, -0.36 - 0.05 * side * (sway + 0.6))
    pen.path([Point(0.06 * side, -0.42), hand]).stroke(outfit.coat, 0.07)
    pen.circle(hand, 0.045).fill(outfit.wool)
  }

  hem = [Point(0.13, -0.2), Point(-0.14, -0.2)]
  pen.path([Point(0.07, -0.45), hem[0], hem[1], Point(-0.06, -0.45)]).fill(outfit.coat)
  pen.stroke(outfit.coat, 0.06)
  pen.path(hem.map(corner => corner.moved(0.1 * corner.x, 0.02))).stroke("white", 0.045)
  scarf = [
    Point(0.09, -0.46),
    Point(-0.07, -0.46),
    Point(-0.16, -0.5),
    Point(-0.26, -0.5 + 0.03 * sway),
  ]
  pen.path(scarf).stroke(outfit.wool, 0.06)
}

fn draw_head(pen: Pen, outfit: Outfit, complexion: Str) {
  pen.circle(Point {}, 0.11).fill(complexion)
  for x in [-0.015, 0.06] { pen.circle(Point(x, 0.02), 0.013).fill(trousers) }
  pen.arc(Point(0.022, 0.04), 0.03, 0.6, 2.5).stroke(trousers, 0.01)
  pen.arc(Point(0.0, -0.035), 0.115, -pi, 0.0).fill(outfit.coat)
  pen.path([Point(-0.1, -0.035), Point(0.1, -0.035)]).stroke(outfit.wool, 0.045)
  pen.circle(Point(-0.03, -0.165), 0.04).fill(outfit.wool)
}

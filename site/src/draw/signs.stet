// Draws the counts that stand along the shore.
import ../rules/hour { Hour }
import ../rules/sign { Sign }
import ./layout { Point }
import ./light { Light, hour_color }
import ./pen { Pen }

pub const met_face = "#f2f7f4"
pub const met_color = "#1f8a5b"
pub const broken_color = "#c81e3a"
pub const numeral_color = "#231c3d"

// `facing` is 1 when the sign faces us, and 0 when it's edge on, halfway between two hours.
pub fn draw_sign(pen: Pen, sign: Sign, hour: Hour, light: Light, facing: F64) {
  pen.oval(Point(0.15 * light.slant(), 0.43), 0.26, 0.05).fill(light.on(:shadow, opacity: 0.2))
  pen.path([Point {}, Point(0.0, 0.4)]).stroke("#7a5744", 0.07)
  pen.scale(max(facing, 0.05), 1.0)
  count = sign.count else {
    draw_smudge(pen, light)
    return
  }

  match sign.standing {
    :unmet => draw_count(pen, count, hour_color(hour), numeral_color)
    :met => {
      draw_count(pen, count, met_face, met_color)
      draw_badge(pen, met_color, [Point(-0.05, 0.0), Point(-0.015, 0.04), Point(0.05, -0.04)])
    }
    :broken => {
      draw_count(pen, count, broken_color, "white")
      draw_badge(pen, numeral_color, [Point(-0.05, 0.0), Point(0.05, 0.0)])
    }
  }
}

fn draw_count(pen: Pen, count: Int, face: Str, numeral: Str) {
  pen.box(Point {}, 0.66, 0.6, corner: 0.12).fill(face)
  pen.stroke("#5d4034", 0.04)
  pen.write("{count}", Point {}, 0.44, numeral)
}

fn draw_badge(pen: Pen, color: Str, symbol: [Point]) {
  pen.at(Point(0.29, -0.26), () => {
    pen.circle(Point {}, 0.115).fill(color)
    pen.path(symbol).stroke("white", 0.035)
  })
}

fn draw_smudge(pen: Pen, light: Light) {
  pen.box(Point {}, 0.56, 0.5, corner: 0.1).fill(light.on(:snow))
  pen.stroke(light.on(:ink, opacity: 0.3), 0.025)
  rubbing = [
    Point(-0.13, 0.0), Point(-0.01, -0.1), Point(-0.08, 0.09), Point(0.1, -0.08), Point(0.04, 0.1),
    Point(0.14, 0.02),
  ]
  for width in [0.18, 0.11, 0.04] {
    pen.path(rubbing).stroke(light.on(:ink, opacity: 0.08), width)
  }
}

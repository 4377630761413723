// Draws what lies flat on a spot. Each of these is centered on the origin.
import math { tau }
import ../rules/board { Mark }
import ../rules/knowledge { Fact }
import ./layout { Point }
import ./light { Light }
import ./pen { Pen }

pub const paper_color = "#fff0b8"
const pencil_color = "#8a5a14"
pub const diamond_color = "#3a2a7a"
const star_color = "#ffc21a"

// A spot that's still open is swept clear. One that a skater rules out shrinks to a dot.
pub fn draw_spot(pen: Pen, mark: Mark, fact: Fact, light: Light) {
  if fact == :open {
    pen.circle(Point {}, 0.225).fill(light.on(:swept))
    pen.stroke(light.on(:ink, opacity: 0.35), 0.02)
  }

  match mark {
    :blank if fact == :empty => pen.circle(Point {}, 0.05).fill(light.on(:ink, opacity: 0.45))
    :blank | :skater => {}
    :cross => draw_cross(pen, 0.13, light.on(:ink))
    :maybe_skater | :maybe_cross => draw_note(pen, mark)
  }
}

pub fn draw_cross(pen: Pen, arm: F64, color: Str) {
  for slope in [-1.0, 1.0] {
    pen.path([Point(-arm, -arm * slope), Point(arm, arm * slope)]).stroke(color, 0.45 * arm)
  }
}

// A trial mark stands on a dark diamond, and the supposition on a gold star. A skater is left to
// the caller, since the ice and the charts draw them differently.
pub fn draw_trial_spot(pen: Pen, mark: Mark, is_supposed: Bool, edge: F64 = 0.04) {
  (corners, reach, waist) = if is_supposed { (8, 0.56, 0.38) } else { (4, 0.46, 0.325) }
  (face, ink) = if is_supposed { (star_color, diamond_color) } else { (diamond_color, "white") }
  outline = List.filled_by(2 * corners + 1, at => {
    Point.polar(if at % 2 == 0 { reach } else { waist }, tau * F64(at) / F64(2 * corners))
  })

  pen.path(outline).fill(face)
  pen.stroke(ink, edge)
  if mark == :cross { draw_cross(pen, 0.14, ink) }
}

// A pencil note is on a scrap of paper, which can be read in any light.
fn draw_note(pen: Pen, mark: Mark) {
  pen.at(Point {}, () => {
    pen.rotate(-0.14)
    pen.box(Point {}, 0.3, 0.32, corner: 0.03).fill(paper_color)
    pen.stroke("#c9a552", 0.014)
    if mark == :maybe_cross { return draw_cross(pen, 0.075, pencil_color) }
    pen.circle(Point(0.0, -0.075), 0.04).stroke(pencil_color, 0.024)
    neck = Point(0.0, -0.03)
    pen.path([neck, Point(0.08, 0.11), Point(-0.08, 0.11), neck]).stroke(pencil_color, 0.024)
  })
}

// Draws what the page is pointing out to the player.
import ../rules/board { Collision }
import ../rules/clue { Clue }
import ../rules/grid { Spot }
import ../rules/hint { Hint }
import ./layout { Point, disk_radius, line_point, quarter_turn }
import ./light { hour_color }
import ./marks { draw_cross }
import ./pen { Pen }
import ./scene { Scene }
import ./signs { broken_color }
import ./skater { draw_skater }

const hint_color = "#1d5fe0"

// A later band is narrower than the first, so that both show where they overlap.
pub fn draw_bands(pen: Pen, scene: Scene) {
  for index, clue in scene.lit_clues {
    draw_band(pen, scene, clue, if index == 0 { 0.8 } else { 0.56 })
  }
}

// Lights up a sign's line. The part on the disk is carried round with it, so the band is in one
// piece only at the sign's own hour.
fn draw_band(pen: Pen, scene: Scene, clue: Clue, breadth: F64) {
  :sign(hour, line) = clue.source else return
  rink = scene.play.board.rink
  length = F64(rink.side - 1) + breadth
  (width, height) = if line is :row(_) { (length, breadth) } else { (breadth, length) }
  for is_on_disk in [false, true] {
    pen.at(Point {}, () => {
      disk = pen.circle(Point {}, disk_radius(rink))
      if is_on_disk {
        disk.clip()
        pen.rotate((scene.quarters - F64(Int(hour))) * quarter_turn)
      } else {
        disk.clip_outside()
      }

      pen.box(line_point(rink, line, 0.0), width, height, corner: breadth / 2.0)
        .stroke("#231c3d55", 0.08)
      pen.stroke(hour_color(hour), 0.045)
      pen.fade(0.6)
      pen.fill(hour_color(hour))
    })
  }
}

pub fn draw_hint(pen: Pen, scene: Scene, hint: Hint) {
  for (spot, mark) in hint.changes {
    draw_ring(pen, scene, spot, if mark == :blank { broken_color } else { hint_color })
    if mark == :skater { draw_ghost(pen, scene, spot) }
    if mark == :cross {
      pen.at(scene.point_of(spot), () => draw_cross(pen, 0.1, "{hint_color}88"))
    }
  }
}

// Shows the ghost of a refused skater, who rides round with the disk to the meeting. If a sign
// asked for both skaters, the other is a ghost too.
pub fn draw_refusal(pen: Pen, scene: Scene, spot: Spot, collision: Collision) {
  draw_ghost(pen, scene, spot)
  if scene.play.board.marks.at(collision.other) != :skater {
    draw_ghost(pen, scene, collision.other)
  }

  for each in [spot, collision.other] { draw_ring(pen, scene, each, broken_color) }
}

pub fn draw_cursor(pen: Pen, scene: Scene, spot: Spot, color: Str, width: F64 = 0.09) {
  pen.box(scene.point_of(spot), 0.88, 0.88, corner: 0.24).stroke(color, width)
}

fn draw_ghost(pen: Pen, scene: Scene, spot: Spot) {
  pen.at(scene.point_of(spot), () => {
    pen.fade(0.5)
    pen.scale(0.75, 0.75)
    draw_skater(pen, spot, scene.light(), scene.seconds)
  })
}

fn draw_ring(pen: Pen, scene: Scene, spot: Spot, color: Str) {
  pen.circle(scene.point_of(spot), 0.42).stroke("white", 0.1 + 0.02 * (4.0 * scene.seconds).sin())
  pen.stroke(color, 0.055)
}

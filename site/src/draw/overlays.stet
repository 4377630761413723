// Draws what the page is pointing out to the player.
import ../rules/board { Collision }
import ../rules/grid { Spot }
import ./light { Light }
import ./pen { Pen }
import ./scene { Scene }
import ./signs { broken_color }
import ./skater { draw_skater }

// Shows the ghost of a refused skater, who rides round with the disk to the meeting.
pub fn draw_refusal(pen: Pen, scene: Scene, spot: Spot, collision: Collision) {
  draw_ghost(pen, scene, spot)
  for each in [spot, collision.other] { draw_ring(pen, scene, each, broken_color) }
}

pub fn draw_cursor(pen: Pen, scene: Scene, spot: Spot, color: Str, width: F64 = 0.09) {
  pen.box(scene.point_of(spot), 0.88, 0.88, corner: 0.24).stroke(color, width)
}

fn draw_ghost(pen: Pen, scene: Scene, spot: Spot) {
  pen.at(scene.point_of(spot), () => {
    pen.fade(0.5)
    pen.scale(0.75, 0.75)
    draw_skater(pen, spot, scene.light(), scene.seconds)
  })
}

fn draw_ring(pen: Pen, scene: Scene, spot: Spot, color: Str) {
  pen.circle(scene.point_of(spot), 0.42).stroke("white", 0.1 + 0.02 * (4.0 * scene.seconds).sin())
  pen.stroke(color, 0.055)
}

// Draws the lake, and the disk that's cut in it.
import math { tau }
import ../rules/rink { Rink }
import ../rules/wording { line_label }
import ./layout { Point, disk_radius, half_side, line_point, quarter_turn, scatter }
import ./light { Light }
import ./pen { Pen }

const saw_width = 0.09

pub fn draw_lake(pen: Pen, rink: Rink, light: Light) {
  half = half_side(rink)
  shore = shoreline(half + 0.2)
  pen.path(shore).stroke(light.on(:snow), 0.3)
  pen.at(Point {}, () => {
    pen.path(shore).shade(Point {}, half * 1.4, light.on(:ice), light.on(:deep_ice))
    pen.clip()
    draw_skate_tracks(pen, half, light, seed: 1)
    draw_lines(pen, rink, light)

    // The bank casts a shadow along the top of the ice.
    pen.at(Point(0.0, 0.06), () => pen.path(shore).stroke(light.on(:shadow, opacity: 0.2), 0.16))
  })

  for line in rink.lines() {
    pen.write(
      line_label(line),
      line_point(rink, line, half + 0.55),
      0.26,
      light.on(:ink, opacity: 0.7),
    )
  }
}

pub fn draw_disk(pen: Pen, rink: Rink, light: Light) {
  radius = disk_radius(rink) - saw_width / 2.0
  pen.circle(Point {}, radius + saw_width).fill(light.on(:water))
  pen.stroke("#ffffff66", 0.025)
  pen.circle(Point(0.0, 0.04), radius).fill(light.on(:deep_ice))
  pen.at(Point {}, () => {
    pen.rotate(light.quarters * quarter_turn)
    pen.circle(Point {}, radius).shade(Point {}, radius, light.on(:disk), light.on(:disk_rim))
    pen.clip()
    pen.stroke("#ffffff99", 0.05)
    draw_skate_tracks(pen, radius, light, seed: 2)
    draw_lines(pen, rink, light)

    // This notch points straight up at dawn, and shows how far the disk has turned.
    pen.path([Point(-0.13, 0.17 - radius), Point(0.0, 0.02 - radius), Point(0.13, 0.17 - radius)])
      .fill("#e2484d")
  })
}

// A square with rounded corners and a slight wobble.
fn shoreline(half: F64) -> List<Point> {
  List.filled_by(181, step => {
    angle = tau * F64(step) / 180.0
    square = (angle.cos().abs().pow(9.0) + angle.sin().abs().pow(9.0)).pow(-1.0 / 9.0)
    wobble = 0.035 * (7.0 * angle).sin() + 0.022 * (17.0 * angle + 1.0).sin()
    Point.polar(half * square + wobble, angle)
  })
}

fn draw_lines(pen: Pen, rink: Rink, light: Light) {
  reach = half_side(rink) + 0.4
  color = light.on(:ink, opacity: 0.2)
  for line in rink.lines() {
    pen.path([line_point(rink, line, -reach), line_point(rink, line, reach)]).stroke(color, 0.02)
  }
}

fn draw_skate_tracks(pen: Pen, reach: F64, light: Light, seed: Int = 0) {
  for track in seed * 100..seed * 100 + 16 {
    center = Point.polar(reach * scatter(track, 1), tau * scatter(track, 2))
    from = tau * scatter(track, 3)
    pen.arc(center, reach * (0.3 + 0.5 * scatter(track, 4)), from, from + 1.8)
      .stroke(light.on(:snowcap, opacity: 0.25), 0.016)
  }
}

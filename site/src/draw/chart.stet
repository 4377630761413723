// Draws a small chart of the ice at one hour, so that all four can be compared at a glance.
import ../rules/grid { Spot }
import ../rules/hour { Hour }
import ../rules/rink { Rink }
import ../rules/sign { Sign, signs_at }
import ./layout { Camera, Point, disk_radius, half_side, line_point }
import ./light { hour_color }
import ./marks { diamond_color, draw_cross, draw_trial_spot, paper_color }
import ./overlays { draw_bands }
import ./pen { Pen }
import ./scene { Scene }
import ./signs { broken_color, met_color, met_face, numeral_color }
import ./skater { coat_color }

const wanted_numeral_pixels = 10.0

pub fn chart_camera(rink: Rink, width: F64) -> Camera {
  scale = width / (F64(rink.side) + 1.2)
  middle = (1.15 + half_side(rink)) * scale
  Camera { origin: Point(middle, middle), scale, width, height: width }
}

pub fn draw_chart(pen: Pen, scene: Scene, camera: Camera) {
  rink = scene.play.board.rink
  hour = scene.light().nearest_hour()

  // In a small chart, a numeral grows until it's as tall as its sign has room for.
  size = (wanted_numeral_pixels / camera.scale).clamp(0.7, 1.05)
  pen.box(Point {}, F64(rink.side), F64(rink.side), corner: 0.4).fill("#27376b")
  pen.circle(Point {}, disk_radius(rink)).fill("#3b5492")
  pen.stroke("#0e1530", 0.08)
  for sign in signs_at(scene.puzzle, scene.known, hour) {
    pen.at(
      line_point(rink, sign.line, -half_side(rink) - 0.62),
      () => draw_chip(pen, scene, sign, hour, size),
    )
  }

  pen.at(Point {}, () => {
    pen.fade(0.5)
    draw_bands(pen, scene)
  })

  for spot in rink.spots() {
    pen.at(scene.point_of(spot), () => draw_chart_spot(pen, scene, spot))
  }
}

fn draw_chip(pen: Pen, scene: Scene, sign: Sign, hour: Hour, size: F64) {
  count = sign.count else return pen.oval(Point {}, 0.2, 0.1).fill("#ffffff1c")
  (face, numeral) = match sign.standing {
    :unmet => (hour_color(hour), numeral_color)
    :met if sign.has_open_spots and not scene.is_solved => (met_face, met_color)
    // This one has nothing more to tell.
    :met => ("#222e5c", "#8f9fcf")
    :broken => (broken_color, "white")
  }

  breadth = min(size + 0.18, 0.98)
  pen.box(Point {}, breadth, breadth, corner: 0.2).fill(face)
  pen.write("{count}", Point {}, size, numeral)
}

fn draw_chart_spot(pen: Pen, scene: Scene, spot: Spot) {
  mark = scene.play.board.marks.at(spot)
  if scene.play.footing_of(spot) is some(footing) and footing != :firm {
    draw_trial_spot(pen, mark, footing == :supposed, edge: 0.08)
    if mark == :skater {
      // The rim keeps an orange coat apart from the star.
      pen.circle(Point {}, 0.23).fill(coat_color(spot))
      pen.stroke(diamond_color, 0.06)
    }

    return
  }

  match mark {
    :skater => {
      pen.circle(Point {}, 0.31).fill(coat_color(spot))
      pen.stroke("white", 0.07)
    }
    :cross => draw_cross(pen, 0.13, "#8497cc")
    // A win settles every spot, so none is open, and no note is in question.
    _ if scene.is_solved => draw_dot(pen)
    :maybe_skater => pen.circle(Point {}, 0.2).stroke(paper_color, 0.07)
    :maybe_cross => draw_cross(pen, 0.15, paper_color)
    :blank if scene.known.at(spot) == :open => pen.circle(Point {}, 0.16).fill("#dbe7ff")
    :blank => draw_dot(pen)
  }
}

fn draw_dot(pen: Pen) { pen.circle(Point {}, 0.06).fill("#8497cc") }

// Draws the snow, the woods and the weather round the lake.
import ../rules/rink { Rink }
import ./layout { Camera, Point, fraction, half_side, scatter }
import ./light { Light }
import ./pen { Pen }

// The shore is drawn as if the lake and its signs reached this far from their middle, and is then
// scaled, so that it looks the same round every rink.
const lake_reach = 4.0

const sauna_at = Point(4.35, 2.3)

// The part of the shore that changes only with the light.
pub fn draw_backdrop(pen: Pen, rink: Rink, camera: Camera, light: Light) {
  corner = camera.point_at(0.0, 0.0)
  on_shore(pen, rink, () => {
    pen.box(Point {}, 200.0, 200.0)
      .shade(Point {}, 2.0 * lake_reach, light.on(:snow), light.on(:far_snow))
    draw_woods(pen, Point(-corner.x / zoom_for(rink), -corner.y / zoom_for(rink)), light)
  })
}

// The part of the shore that's always moving.
pub fn draw_weather(pen: Pen, rink: Rink, camera: Camera, light: Light, seconds: F64) {
  on_shore(pen, rink, () => pen.at(sauna_at, () => draw_sauna(pen, light, seconds)))
  draw_snowfall(pen, camera, seconds)
}

fn zoom_for(rink: Rink) -> F64 { (half_side(rink) + 1.2) / lake_reach }

fn on_shore(pen: Pen, rink: Rink, draw: fn()) {
  pen.at(Point(-0.2, -0.2), () => {
    pen.scale(zoom_for(rink), zoom_for(rink))
    draw()
  })
}

// Plants trees on a jittered grid as far out as `reach`, from the back to the front.
fn draw_woods(pen: Pen, reach: Point, light: Light) {
  rows = (reach.y / 0.7).to_int_clamped(0, 20) + 2
  columns = (reach.x / 0.7).to_int_clamped(0, 20) + 1
  for row in -rows..=rows {
    for column in -columns..=columns {
      tree = row * 100 + column
      foot =
        Point(0.7 * (F64(column) + scatter(tree, 1) - 0.5), 0.7 * F64(row) + 0.3 * scatter(tree, 2))
      if not is_wooded(foot) or scatter(tree, 3) < 0.3 { continue }
      pen.at(foot, () => draw_pine(pen, 0.75 + 0.55 * scatter(tree, 4), light))
    }
  }
}

// No tree may stand where it would hide a sign, the ice or the sauna.
fn is_wooded(foot: Point) -> Bool {
  is_in_clearing = foot.x.abs() < lake_reach + 0.3 and -lake_reach - 0.2 < foot.y < lake_reach + 1.2
  not is_in_clearing and foot.distance_to(sauna_at.moved(0.0, 0.3)) > 1.05
}

fn draw_pine(pen: Pen, height: F64, light: Light) {
  (needles, snow, slant) = (light.on(:pine), light.on(:snowcap), light.slant())
  pen.scale(height, height)
  pen.oval(Point(0.3 * slant, 0.0), 0.3 + 0.2 * slant.abs(), 0.07)
    .fill(light.on(:shadow, opacity: 0.18))
  pen.path([Point {}, Point(0.0, -0.2)]).stroke(light.on(:timber), 0.07)
  for (base, half) in [(-0.13, 0.31), (-0.36, 0.24), (-0.58, 0.17)] {
    top = Point(0.0, base - 0.2 - 0.9 * half)
    pen.path([top, Point(half, base), Point(0.0, base + 0.04), Point(-half, base)]).fill(needles)
    (edge, hem) = (0.68 * half, 0.66 * base + 0.34 * top.y)
    pen.path([
      top,
      Point(edge, hem),
      Point(0.35 * edge, hem - 0.04),
      Point(0.0, hem + 0.02),
      Point(-0.4 * edge, hem - 0.05),
      Point(-edge, hem),
    ]).fill(snow)
  }
}

fn draw_sauna(pen: Pen, light: Light, seconds: F64) {
  pen.circle(Point {}, 1.0)
    .shade(Point {}, 1.0, light.on(:lamp, opacity: 0.4), light.on(:lamp, opacity: 0.0))
  pen.oval(Point(0.2 * light.slant(), 0.0), 0.55, 0.07).fill(light.on(:shadow, opacity: 0.18))
  pen.box(Point(0.22, -0.72), 0.11, 0.3).fill(light.on(:timber))
  gable = [Point(-0.38, -0.42), Point(0.0, -0.74), Point(0.38, -0.42)]
  pen.path(gable + [Point(0.38, 0.0), Point(-0.38, 0.0)]).fill(light.on(:paint))
  pen.path([Point(-0.46, -0.39), Point(0.0, -0.77), Point(0.46, -0.39)])
    .stroke(light.on(:snowcap), 0.11)
  pen.box(Point(-0.17, -0.16), 0.18, 0.32).fill(light.on(:timber))
  pen.box(Point(0.15, -0.24), 0.2, 0.17).fill(light.on(:lamp))
  pen.stroke(light.on(:timber), 0.025)
  for puff in 0..6 {
    age = fraction(seconds / 6.0 + F64(puff) / 6.0)
    center = Point(0.22 + 0.1 * age * (7.0 * age).sin(), -0.92 - 0.9 * age)
    pen.circle(center, 0.05 + 0.13 * age).fill(light.on(:snowcap, opacity: 0.6 * (1.0 - age)))
  }
}

fn draw_snowfall(pen: Pen, camera: Camera, seconds: F64) {
  for flake in 0..90 {
    nearness = scatter(flake, 5)
    across = scatter(flake, 6) + 0.012 * (0.7 * seconds + F64(flake)).sin()
    down = fraction(scatter(flake, 7) + seconds * (0.012 + 0.02 * nearness))
    point = camera.point_at(across * camera.width, down * camera.height)
    pen.circle(point, (1.0 + 1.6 * nearness) / camera.scale).fill("#ffffffbb")
  }
}

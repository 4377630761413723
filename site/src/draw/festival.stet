// Draws the celebration for a solved puzzle.
import math { tau }
import ./layout { Point, disk_radius, fraction, half_side, quarter_turn, scatter }
import ./pen { Pen }
import ./scene { Scene }

const colors = ["#ffd24d", "#ff6f91", "#5ff0c8", "#b98cff", "#ff9d4d"]

pub fn draw_lanterns(pen: Pen, scene: Scene) {
  rink = scene.play.board.rink
  count = colors.size * rink.side
  for lantern in 0..count {
    angle = tau * F64(lantern) / F64(count) + scene.quarters * quarter_turn
    point = Point.polar(disk_radius(rink) - 0.05, angle)
    color = colors[lantern % colors.size]
    glow = 0.3 + 0.07 * (3.0 * scene.seconds + F64(lantern)).sin()
    pen.circle(point, glow).shade(point, glow, "{color}bb", "{color}00")
    pen.circle(point, 0.075).fill(color)
    pen.circle(point, 0.035).fill("#fffbe8")
  }
}

pub fn draw_fireworks(pen: Pen, scene: Scene) {
  half = half_side(scene.play.board.rink)
  for rocket, color in colors {
    launches = scene.seconds / 2.6 + F64(rocket) / F64(colors.size)
    launch = launches.floor().to_int_clamped(0, 1_000_000)
    center = Point.polar(1.15 * half, tau * scatter(launch, rocket))
    pen.at(center, () => draw_burst(pen, 0.42 * half, fraction(launches), color))
  }
}

// `age` goes from 0, when the rocket bursts, to 1, when its sparks have gone out.
fn draw_burst(pen: Pen, radius: F64, age: F64, color: Str) {
  pen.fade(1.6 * (1.0 - age))
  for spark in 0..26 {
    reach = radius * (1.0 - (1.0 - age).pow(4.0)) * if spark % 2 == 0 { 1.0 } else { 0.62 }
    angle = tau * F64(spark) / 26.0
    head = Point.polar(reach, angle).moved(0.0, 0.3 * age * age)
    tail = Point.polar(reach * (0.6 + 0.35 * age), angle).moved(0.0, 0.24 * age * age)
    pen.path([tail, head]).stroke(color, 0.035 * radius)
    pen.circle(head, 0.025 * radius).fill("white")
  }
}

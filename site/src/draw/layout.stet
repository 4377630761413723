// Where things are in the picture. Its origin is the middle of the disk, and spots are 1 apart.
import math { tau }
import ../rules/grid { Spot }
import ../rules/rink { Line, Rink }

pub const quarter_turn: F64 = tau / 4.0

pub data Point { x: F64 = 0.0, y: F64 = 0.0 }

pub fn Point.new(x: F64, y: F64) -> Point { Point { x, y } }

// The point at this distance from the origin, and this many radians clockwise from the right.
pub fn Point.polar(distance: F64, angle: F64) -> Point {
  Point(distance * angle.cos(), distance * angle.sin())
}

pub fn Point.moved(self, x: F64, y: F64) -> Point { Point(@x + x, @y + y) }

pub fn Point.distance_to(self, other: Point) -> F64 { (@x - other.x).hypot(@y - other.y) }

// The clockwise angle round the origin from this point to another, in quarter turns.
pub fn Point.quarters_to(self, other: Point) -> F64 {
  (@x * other.y - @y * other.x).atan2(@x * other.x + @y * other.y) / quarter_turn
}

fn Point.rotated(self, angle: F64) -> Point {
  Point(@x * angle.cos() - @y * angle.sin(), @x * angle.sin() + @y * angle.cos())
}

pub fn half_side(rink: Rink) -> F64 { F64(rink.side) / 2.0 }

pub fn disk_radius(rink: Rink) -> F64 { F64(rink.diameter_squared).sqrt() / 2.0 }

fn from_middle(rink: Rink, coordinate: Int) -> F64 { F64(coordinate) + 0.5 - half_side(rink) }

fn place_point(rink: Rink, place: Spot) -> Point {
  Point(from_middle(rink, place.column), from_middle(rink, place.row))
}

// Where a spot is when the disk is this many quarter turns past dawn.
pub fn spot_point(rink: Rink, spot: Spot, quarters: F64) -> Point {
  at_dawn = place_point(rink, spot)
  if rink.is_on_disk(spot) { at_dawn.rotated(quarters * quarter_turn) } else { at_dawn }
}

// This goes by where spots are drawn, so a tap finds the right one even in the middle of a turn.
pub fn spot_near(rink: Rink, point: Point, quarters: F64) -> Spot? {
  if max(point.x.abs(), point.y.abs()) > half_side(rink) { return none }
  rink.spots().min_by(spot => spot_point(rink, spot, quarters).distance_to(point))
}

// A point on a line, which is `along` to the right of its middle, or below it.
pub fn line_point(rink: Rink, line: Line, along: F64) -> Point {
  match line {
    :row(row) => Point(along, from_middle(rink, row))
    :column(column) => Point(from_middle(rink, column), along)
  }
}

pub fn sign_point(rink: Rink, line: Line) -> Point {
  line_point(rink, line, -half_side(rink) - 0.75)
}

pub fn sign_near(rink: Rink, point: Point) -> Line? {
  rink.lines().first_where(line => sign_point(rink, line).distance_to(point) < 0.5)
}

// How the picture fits on a canvas: the pixel that its origin is at, and the pixels between spots.
pub data Camera { origin: Point, scale: F64, width: F64, height: F64 }

// Whole pixels keep the lines sharp. The origin is off center to leave room for the signs.
pub fn Camera.new(rink: Rink, width: F64, height: F64) -> Camera {
  scale = max((min(width, height) / (F64(rink.side) + 2.4)).floor(), 1.0)
  origin = Point((width / 2.0 + 0.2 * scale).round(), (height / 2.0 + 0.2 * scale).round())
  Camera { origin, scale, width, height }
}

pub fn Camera.point_at(self, x: F64, y: F64) -> Point {
  Point((x - @origin.x) / @scale, (y - @origin.y) / @scale)
}

// A number from 0 to 1 that looks random, but is the same in every frame.
pub fn scatter(item: Int, salt: Int) -> F64 {
  fraction((F64(item) * 12.9898 + F64(salt) * 78.233).sin() * 43758.5453)
}

pub fn fraction(number: F64) -> F64 { number - number.floor() }

// Turns what a mouse or a finger does on the canvas into moves.
import extra/gestures
import ../draw/layout { Camera, Point, disk_radius, sign_near, spot_near }
import ./cursor
import ./game
import ./sign

const main_button = 0
const right_button = 2

// Closer to the axle than this, a tiny movement would be a huge angle.
const hub_radius = 0.3

var pointers = gestures.Pointers()

// Where the pointer last was, if it went down on the disk.
var grip: Point? = none
pub var is_dragging = false

// Whether the first finger went down on the shore, and not on the ice or a sign.
pub var may_scroll = false

fn point_of(event: PointerEvent) -> Point {
  Camera(game.board.rink, event.width, event.height).point_at(event.x, event.y)
}

pub fn press(event: PointerEvent) {
  @pointers.press(event)
  let_go()
  point = point_of(event)
  is_on_disk = point.distance_to(Point {}) < disk_radius(game.board.rink)
  if is_on_disk and event.button == main_button and @pointers.count() == 1 { @grip = point }
  if @pointers.count() == 1 { @may_scroll = is_on_shore(point) }
}

fn is_on_shore(point: Point) -> Bool {
  rink = game.board.rink
  spot_near(rink, point, game.quarters) is none and sign_near(rink, point) is none
}

pub fn move(event: PointerEvent) {
  point = point_of(event)
  if event.touch or @is_dragging { cursor.hide() } else { cursor.hover(point) }
  if @pointers.move(event) is none or point.distance_to(Point {}) < hub_radius { return }
  from = @grip else return
  @is_dragging = true
  if from.distance_to(Point {}) >= hub_radius { game.spin(from.quarters_to(point)) }
  @grip = point
}

pub fn lift(event: PointerEvent) {
  let_go()
  if @pointers.lift(event) { act_on_tap(event) }
}

pub fn cancel(event: PointerEvent) {
  let_go()
  @pointers.cancel(event)
}

fn let_go() {
  @grip = none
  @is_dragging = false
}

fn act_on_tap(event: PointerEvent) {
  if event.button != main_button and event.button != right_button { return }
  if spot_near(game.board.rink, point_of(event), game.quarters) is some(spot) {
    game.use_tool(if event.button == right_button { :cross } else { game.tool }, spot)
  } else if sign_near(game.board.rink, point_of(event)) is some(line) {
    sign.choose(line)
  }
}

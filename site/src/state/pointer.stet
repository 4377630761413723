// Turns what a mouse or a finger does on the canvas into moves.
import extra/gestures
import ../draw/layout { Camera, Point, spot_near }
import ./game

var pointers = gestures.Pointers()

fn point_of(event: PointerEvent) -> Point {
  Camera(game.board.rink, event.width, event.height).point_at(event.x, event.y)
}

pub fn press(event: PointerEvent) { @pointers.press(event) }

pub fn move(event: PointerEvent) { _ = @pointers.move(event) }

pub fn lift(event: PointerEvent) {
  if @pointers.lift(event) { tap(event) }
}

pub fn cancel(event: PointerEvent) { @pointers.cancel(event) }

const main_button = 0
const right_button = 2

fn tap(event: PointerEvent) {
  if event.button != main_button and event.button != right_button { return }
  if spot_near(game.board.rink, point_of(event), game.quarters) is some(spot) {
    game.use_tool(if event.button == right_button { :cross } else { game.tool }, spot)
  }
}

// The spot that the player is aiming at, by the mouse or by the arrow keys.
import ../draw/layout { Point, spot_near }
import ../rules/grid { Spot }
import ../rules/tool { Tool }
import ./game

// The disk turns under a mouse, but carries the keyboard's cursor along.
type Aim = nowhere | mouse(Point) | keys(Spot)

var aim = Aim.nowhere

pub live spot: Spot? = match @aim {
  :mouse(point) => spot_near(game.board.rink, point, game.quarters)
  :keys(chosen) if game.board.rink.has(chosen) => chosen
  else => none
}

pub live place = @spot.map(it => game.board.rink.place_of(it, game.board.hour))

pub fn hover(point: Point) { @aim = :mouse(point) }

pub fn hide() { @aim = :nowhere }

// Moves across the ice as it's seen now. The first step only brings the cursor out.
pub fn step(right: Int, down: Int) {
  (rink, hour) = (game.board.rink, game.board.hour)
  var to = Spot { row: 0, column: 0 }
  if @place is some(from) {
    to.row = (from.row + down).clamp(0, rink.side - 1)
    to.column = (from.column + right).clamp(0, rink.side - 1)
  }

  @aim = :keys(rink.spot_at(to, hour))
  Window.focus("ice")
}

pub fn use_tool(tool: Tool) {
  if @spot is some(current) { game.use_tool(tool, current) }
}

// The puzzle that's being played, and the player's work on it.
import ../rules/board { Board, Collision }
import ../rules/generator { generate }
import ../rules/grid { Spot }
import ../rules/hour { Hour }
import ../rules/knowledge { Knowledge }
import ../rules/tool { Tool, mark_after }
import ./motion

// What the page has to say. It goes back to the progress whenever a mark changes.
pub type Notice = progress | refusal(Spot, Collision)

pub var puzzle = generate(:pond, 1)
pub var board = Board(:pond)
pub var tool = Tool.skater
pub var notice = Notice.progress

pub live known = Knowledge.from_board(@board)
pub live quarters = F64(Int(@board.hour)) + motion.lead

pub fn pick_up(chosen: Tool) { @tool = chosen }

pub fn use_tool(used: Tool, spot: Spot) {
  @notice = :progress
  @board.mark(spot, mark_after(used, @board.marks.at(spot))) catch collision {
    @notice = :refusal(spot, collision)
  }
}

// The board turns at once, and the picture catches up.
pub fn turn(count: Int) {
  @board = @board.turned(count)
  motion.push_disk(-F64(count))
}

pub fn turn_to(hour: Hour) { turn(@board.hour.quarters_to(hour)) }

// Moves the disk by part of a turn, and keeps the board at whichever hour is nearest.
pub fn spin(part: F64) {
  motion.push_disk(part)
  while motion.lead.abs() > 0.5 {
    turn(if motion.lead > 0.0 { 1 } else { -1 })
  }
}

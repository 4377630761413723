// The puzzle that's being played, and the player's work on it.
import ../rules/board { Board }
import ../rules/generator { generate }
import ../rules/knowledge { Knowledge }

pub var puzzle = generate(:pond, 1)
pub var board = Board(:pond)

pub live known = Knowledge.from_board(@board)

// What a tap does to a spot, or to a sign's line.
import ./board { Board, Mark }
import ./clue { Clue }
import ./grid { Spot }
import ./knowledge { Knowledge, marks_agree, right_marks_never_close_a_skaters_spot }
import ./puzzle { Puzzle }
import ./solver { the_open_spots_hold_the_rest }

pub table Tool | title: Str {
  skater       | "Skater"
  cross        | "Cross"
  pencil       | "Pencil"
}

// Each tool takes its own mark off again. A pencil never writes over a skater or a cross.
pub table mark_after(tool: Tool, before: Mark) -> Mark {
  :skater | :skater       => :blank
  :skater | _             => :skater
  :cross  | :cross        => :blank
  :cross  | _             => :cross
  :pencil | :blank        => :maybe_skater
  :pencil | :maybe_skater => :maybe_cross
  :pencil | :maybe_cross  => :blank
  :pencil | _             => before
}

pub proof fn a_pencil_only_touches_notes(before: Mark) {
  spec after = mark_after(:pencil, before)
  claim if before is :skater | :cross {
    after == before
  } else {
    after != before and after is not (:skater | :cross)
  }
}

// The marks that choosing a sign asks for. It goes by counting alone, so the board may yet refuse
// its skaters for being too close to each other.
pub fn marks_from_sign(tool: Tool, known: Knowledge, clue: Clue) -> List<(Spot, Mark)> {
  spec seated = clue.spots.count(spot => known.at(spot) == :taken)
  spec open = clue.spots.count(spot => known.at(spot) == :open)

  // Looking with the pencil is always safe, and no tool disturbs a skater or a cross.
  claim if tool == :pencil { result.is_empty() }
  claim every change in result { known.at(change.0) == :open and change.1 is :skater | :cross }
  claim if tool != :pencil {
    every spot: Spot {
      result.has((spot, Mark.cross))
        == (known.standing_of(clue) == :met and clue.spots.has(spot) and known.at(spot) == :open)
    }
  }

  claim if tool != :pencil {
    every spot: Spot {
      result.has((spot, Mark.skater))
        == (seated + open == clue.count and clue.spots.has(spot) and known.at(spot) == :open)
    }
  }

  if tool == :pencil { return [] }
  (spots, need) = (known.open_in(clue), known.need_of(clue))
  if need == 0 { return spots.map(spot => (spot, Mark.cross)) }
  if need == spots.size { return spots.map(spot => (spot, Mark.skater)) }
  []
}

pub proof fn a_sign_never_changes_a_skater_or_a_cross(tool: Tool, board: Board, clue: Clue) {
  claim every change in marks_from_sign(tool, Knowledge.from_board(board), clue) {
    board.marks.at(change.0) is not (:skater | :cross)
  }
}

// A right skater is never refused, so the sign's marks are all made.
pub proof fn right_marks_never_lead_a_sign_to_a_wrong_one(
  tool: Tool,
  puzzle: Puzzle,
  board: Board,
  clue: Clue,
) {
  require board.rink == puzzle.rink and puzzle.clues.has(clue) and marks_agree(board, puzzle.answer)
  claim every change in marks_from_sign(tool, Knowledge.from_board(board), clue) {
    (spot, mark) = change
    puzzle.rink.has(spot) and mark == if puzzle.answer.at(spot) { Mark.skater } else { Mark.cross }
  }

  right_marks_never_close_a_skaters_spot(board, puzzle.answer)
  the_open_spots_hold_the_rest(Knowledge.from_board(board), puzzle.answer, clue)
}

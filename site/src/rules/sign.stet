// What the signs along the shore show.
import ./board { Board }
import ./hour { Hour }
import ./knowledge { Knowledge, Standing, marks_agree, right_marks_never_close_a_skaters_spot }
import ./puzzle { Puzzle }
import ./rink { Line }
import ./wording { capitalized, line_name }

// A sign that has been smudged out has no count.
pub data Sign {
  line: Line,
  count: Int? = none,
  standing: Standing = :unmet,
  has_open_spots: Bool = false,
}

pub fn signs_at(puzzle: Puzzle, known: Knowledge, hour: Hour) -> List<Sign> {
  claim result.map(sign => sign.line) == puzzle.rink.lines()
  claim every sign in result { sign == sign_on(sign.line, puzzle, known, hour) }

  puzzle.rink.lines().map(line => sign_on(line, puzzle, known, hour))
}

fn sign_on(line: Line, puzzle: Puzzle, known: Knowledge, hour: Hour) -> Sign {
  spec spots = puzzle.rink.spots_in(line, hour)
  spec wanted = spots.count(spot => puzzle.answer.at(spot))
  spec seated = spots.count(spot => known.at(spot) == :taken)
  spec open = spots.count(spot => known.at(spot) == :open)
  spec is_legible = any clue in puzzle.clues { clue.source == :sign(hour, line) }
  claim result.line == line
  claim if is_legible { result.count == some(wanted) } else { result.count is none }
  claim (result.standing == :met) == (is_legible and seated == wanted)
  claim (result.standing == :broken) == (is_legible and not (seated <= wanted <= seated + open))
  claim result.has_open_spots == (is_legible and open > 0)

  clue = puzzle.sign(hour, line) else return Sign { line }
  Sign {
    line,
    count: clue.count,
    standing: known.standing_of(clue),
    has_open_spots: not known.open_in(clue).is_empty(),
  }
}

// Goes from dawn to midnight, and at each hour through the rows and then the columns.
pub fn first_broken_sign(puzzle: Puzzle, known: Knowledge) -> (Hour, Line)? {
  claim if result is some((hour, line)) { sign_on(line, puzzle, known, hour).standing == :broken }
  claim every hour: Hour {
    every line in puzzle.rink.lines() {
      if sign_on(line, puzzle, known, hour).standing == :broken {
        result is some((first_hour, first_line))
          and rank(first_hour, first_line) <= rank(hour, line)
      }
    }
  }

  for hour in Hour.all {
    for line in puzzle.rink.lines() {
      if sign_on(line, puzzle, known, hour).standing == :broken { return (hour, line) }
    }
  }

  none
}

spec fn rank(hour: Hour, line: Line) -> Int {
  100 * Int(hour) + match line {
    :row(row) => row
    :column(column) => 10 + column
  }
}

// The legible signs in words, for someone who can't see the canvas.
pub fn read_aloud(signs: [Sign]) -> Text {
  sentences = signs.filter_map(sign => {
    remark = if sign.standing == :unmet { "" } else { ", {sign.standing.name}" }
    "{capitalized(line_name(sign.line))}: {try sign.count}{remark}."
  })

  sentences.join(" ")
}

pub proof fn right_marks_never_break_a_sign(puzzle: Puzzle, board: Board, hour: Hour, line: Line) {
  require board.rink == puzzle.rink and marks_agree(board, puzzle.answer)
  claim sign_on(line, puzzle, Knowledge.from_board(board), hour).standing != :broken

  right_marks_never_close_a_skaters_spot(board, puzzle.answer)
}

pub proof fn a_win_meets_every_sign(puzzle: Puzzle, board: Board, hour: Hour, line: Line) {
  require board.rink == puzzle.rink and puzzle.is_solved_by(board)

  spec known = Knowledge.from_board(board)
  spec sign = sign_on(line, puzzle, known, hour)
  claim sign.count is none or sign.standing == :met

  spots = puzzle.rink.spots_in(line, hour)
  count_same(spots, spot => known.at(spot) == :taken, spot => puzzle.answer.at(spot))
}

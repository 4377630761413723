// What the signs along the shore show.
import ./hour { Hour }
import ./knowledge { Knowledge, Standing }
import ./puzzle { Puzzle }
import ./rink { Line }
import ./wording { capitalized, line_name }

// A sign that has been smudged out has no count.
pub data Sign {
  line: Line,
  count: Int? = none,
  standing: Standing = :unmet,
  has_open_spots: Bool = false,
}

pub fn signs_at(puzzle: Puzzle, known: Knowledge, hour: Hour) -> List<Sign> {
  puzzle.rink.lines().map(line => {
    clue = puzzle.sign(hour, line) else return Sign { line }
    Sign {
      line,
      count: clue.count,
      standing: known.standing_of(clue),
      has_open_spots: not known.open_in(clue).is_empty(),
    }
  })
}

// The legible signs in words, for someone who can't see the canvas.
pub fn read_aloud(signs: [Sign]) -> Text {
  sentences = signs.filter_map(sign => {
    remark = if sign.standing == :unmet { "" } else { ", {sign.standing.name}" }
    "{capitalized(line_name(sign.line))}: {try sign.count}{remark}."
  })

  sentences.join(" ")
}

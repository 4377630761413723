// What things on the ice are called.
import ./board { Board }
import ./clue { Clue }
import ./grid { Spot }
import ./rink { Line }
import ./trial { Play }

const column_letters = ["A", "B", "C", "D", "E", "F", "G", "H"]

// Rows have numbers, and columns have letters.
pub fn line_label(line: Line) -> Text {
  match line {
    :row(row) => "{row + 1}"
    :column(column) => column_letters[column]
  }
}

pub fn line_name(line: Line) -> Text {
  "{if line is :row(_) { "row" } else { "column" }} {line_label(line)}"
}

pub fn place_name(place: Spot) -> Text {
  line_label(:column(place.column)) + line_label(:row(place.row))
}

pub fn clue_name(clue: Clue) -> Text {
  match clue.source {
    :sign(hour, line) => "{line_name(line)} at {hour.name}"
    :total => "the rink"
  }
}

// A skater or a cross, at its place for the board's hour.
pub fn mark_name(board: Board, spot: Spot) -> Text {
  "{board.marks.at(spot).name} on {place_name(board.rink.place_of(spot, board.hour))}"
}

// All that the picture shows of a spot, for someone who can't see it.
pub fn spot_report(play: Play, spot: Spot) -> Text {
  board = play.board
  footing = if play.footing_of(spot) is some(found) { "{found.name} " } else { "" }
  ice = if board.rink.is_on_disk(spot) { "the disk" } else { "fixed ice" }
  state = if board.collision_at(spot) is none { "open" } else { "ruled out" }
  shown: Text = match board.marks.at(spot) {
    :blank => state
    :skater => "{footing}skater"
    :cross => "{footing}cross"
    :maybe_skater => "{state}, pencilled skater"
    :maybe_cross => "{state}, pencilled cross"
  }

  "{place_name(board.rink.place_of(spot, board.hour))}, on {ice}: {shown}"
}

pub fn capitalized(words: Str) -> Text { words[..1].upper_ascii() + words[1..] }

pub fn listed(items: [Text]) -> Text {
  if items.size < 2 { return items.join("") }
  "{items[..items.size - 1].join(", ")} and {items[items.size - 1]}"
}

expect listed(["dawn"]) == "dawn" and listed(["dawn", "noon", "dusk"]) == "dawn, noon and dusk"

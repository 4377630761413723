import ./board { Board, Mark }
import ./clue { Clue, Seating }
import ./grid { Grid, Spot }
import ./hour { Hour }
import ./puzzle_id { PuzzleId, PuzzleNumber }
import ./rink { Line, Rink }
import ./trial { Play }

// Reads a name such as "B3", which is the second column of the third row.
pub fn spot(name: Str) -> Spot { Spot { row: Int(name[1] - '1'), column: Int(name[0] - 'A') } }

pub fn spots(names: Str) -> List<Spot> { names.words().list().map(name => spot(name)) }

pub fn seating(names: Str) -> Seating {
  var seats = Grid.filled(false)
  for skater in spots(names) { seats.set(skater, true) }
  seats
}

pub fn pond_sign(hour: Hour, line: Line, count: Int) -> Clue {
  Clue { source: :sign(hour, line), spots: Rink.pond.spots_in(line, hour), count }
}

pub fn id(rink: Rink, number: PuzzleNumber) -> PuzzleId { PuzzleId { rink, number } }

pub fn try_marks(edit play: Play, marks: [(Spot, Mark)]) {
  for (each, mark) in marks {
    if play.board.rink.has(each) {
      play.mark(each, mark) catch _ {}
    }
  }
}

// B1 is firm and A2 has a note. D1 is supposed, and a trial cross has covered the note.
pub const trial_entry = `{"rink":"pond","number":7,"marks":".S...s...................",`
  + `"was_solved":false,"trial":".S.S.X...................","supposed":3}`

pub fn saved_trial() -> Play {
  var play = Play(Board(:pond))
  try_marks(edit play, [(spot("B1"), :skater), (spot("A2"), :maybe_skater)])
  play.suppose(spot("D1"), :skater) catch _ { panic("D1 is open") }
  try_marks(edit play, [(spot("A2"), :cross)])
  play
}

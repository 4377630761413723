import ./clue { Clue, Seating }
import ./grid { Grid, Spot }
import ./hour { Hour }
import ./puzzle_id { PuzzleId, PuzzleNumber }
import ./rink { Line, Rink }

// Reads a name such as "B3", which is the second column of the third row.
pub fn spot(name: Str) -> Spot { Spot { row: Int(name[1] - '1'), column: Int(name[0] - 'A') } }

pub fn spots(names: Str) -> List<Spot> { names.words().list().map(name => spot(name)) }

pub fn seating(names: Str) -> Seating {
  var seats = Grid.filled(false)
  for skater in spots(names) { seats.set(skater, true) }
  seats
}

pub fn pond_sign(hour: Hour, line: Line, count: Int) -> Clue {
  Clue { source: :sign(hour, line), spots: Rink.pond.spots_in(line, hour), count }
}

pub fn id(rink: Rink, number: PuzzleNumber) -> PuzzleId { PuzzleId { rink, number } }

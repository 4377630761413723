// The counts that a puzzle gives, and what it takes to satisfy them.
import ./grid { Grid, Spot, are_distinct }
import ./hour { Hour }
import ./rink { Line, Rink }

// Whether there's a skater on each spot.
pub type Seating = Grid<Bool>

// A count is either on a sign by the shore, or is the number of skaters in all.
pub type Source = sign(hour: Hour, line: Line) | total

pub fn Source.spots_on(self, rink: Rink) -> List<Spot> {
  claim are_distinct(result)
  claim every spot: Spot {
    result.has(spot)
      == (rink.has(spot) and if self is :sign(hour, line) { line.has(rink.place_of(spot, hour)) })
  }

  match self {
    :sign(hour, line) => rink.spots_in(line, hour)
    :total => rink.spots()
  }
}

pub data Clue { source: Source, spots: List<Spot>, count: Int }

// The count that someone watching these skaters would note down.
pub fn Clue.noted(rink: Rink, source: Source, seating: Seating) -> Clue {
  claim result.holds_for(seating)

  spots = source.spots_on(rink)

  Clue { source, count: spots.count(spot => seating.at(spot)), spots }
}

pub fn Clue.hour(self) -> Hour? {
  if @source is :sign(hour, _) { hour } else { none }
}

// Whether someone who only ever looked at this hour would know the clue.
pub fn Clue.is_known_at(self, hour: Hour) -> Bool {
  claim result == not (@source is :sign(noted_at, _) and noted_at != hour)

  @source is :total or @hour() == hour
}

pub fn Clue.holds_for(self, seating: Seating) -> Bool {
  @spots.count(spot => seating.at(spot)) == @count
}

// Whether these skaters stay apart all day, and satisfy every clue.
pub fn is_answer(rink: Rink, clues: [Clue], seating: Seating) -> Bool {
  claim result == answers(rink, clues, seating)

  if not clues.all(clue => clue.holds_for(seating)) { return false }
  rink.stay_apart(rink.spots().filter(spot => seating.at(spot)))
}

pub spec fn answers(rink: Rink, clues: [Clue], seating: Seating) -> Bool {
  is_spaced(rink, seating) and every clue in clues { clue.holds_for(seating) }
}

pub spec fn is_spaced(rink: Rink, seating: Seating) -> Bool {
  every a: Spot {
    every b: Spot {
      if rink.has(a) and rink.has(b) and seating.at(a) and seating.at(b) {
        not rink.ever_meet(a, b)
      }
    }
  }
}

// Solves a puzzle as a person would, by steps that can each be put into words. It never guesses.
import ./clue { Clue }
import ./grid { Grid, Spot }
import ./knowledge { Knowledge }
import ./rink { Rink }

pub type Reason =
  // The clue has all of its skaters.
  | full(Clue)
  // The clue needs every spot that it has left.
  | just_enough(Clue)
  // A skater on the spot would close so much ice that the clue couldn't be met.
  | crowded(Clue)
  // The first clue needs more than the second, by just as many spots as it has to itself.
  | compared(Clue, Clue)

pub data Step { reason: Reason, taken: List<Spot> = [], empty: List<Spot> = [] }

pub fn Reason.clues(self) -> List<Clue> {
  match self {
    :full(clue) | :just_enough(clue) | :crowded(clue) => [clue]
    :compared(first, second) => [first, second]
  }
}

// Making a puzzle solves it many times, so this works out just once which spots ever meet.
pub type Solver { rink: Rink, meetings: Grid<Grid<Bool>> }

pub fn Solver.new(rink: Rink) -> Solver {
  var meetings = Grid.filled(Grid.filled(false))
  for spot in rink.spots() {
    var met = Grid.filled(false)
    for other in rink.spots() { met.set(other, rink.ever_meet(spot, other)) }
    meetings.set(spot, met)
  }

  Solver { rink, meetings }
}

// The easiest step that there is.
pub fn Solver.next_step(self, clues: [Clue], known: Knowledge) -> Step? {
  gaps = gaps_in(clues, known)
  if by_counting(gaps) is some(step) { return step }
  if by_comparing(gaps) is some(step) { return step }
  @by_crowding(gaps, known)
}

// Every step from empty ice to the answer, or none if they don't get there.
pub fn Solver.solve(self, clues: [Clue]) -> List<Step>? {
  var known = Knowledge {}, steps = List<Step>()
  spots = @rink.spots()
  while spots.any(spot => known.at(spot) == :open) {
    step = try @next_step(clues, known)
    for spot in step.empty { known.facts.set(spot, :empty) }
    for skater in step.taken {
      known.facts.set(skater, :taken)
      for spot in spots {
        if @meetings.at(skater).at(spot) { known.facts.set(spot, :empty) }
      }
    }

    steps.push(step)
  }

  steps
}

// What's left of a clue that still has open spots.
type Gap { clue: read Clue, open: List<Spot>, need: Int }

fn gaps_in(clues: [Clue], known: Knowledge) -> List<Gap> {
  var gaps = List<Gap>()
  for clue in clues {
    open = known.open_in(clue)
    if not open.is_empty() { gaps.push(Gap { clue, open, need: known.need_of(clue) }) }
  }

  gaps
}

fn by_counting(gaps: [Gap]) -> Step? {
  for gap in gaps {
    if gap.need == gap.open.size {
      return Step { reason: :just_enough(gap.clue), taken: gap.open }
    }
  }

  for gap in gaps {
    if gap.need == 0 { return Step { reason: :full(gap.clue), empty: gap.open } }
  }

  none
}

fn by_comparing(gaps: [Gap]) -> Step? {
  for first in gaps {
    // Most of the time that it takes to make a puzzle goes here, so a grid stands in for a search.
    var is_in_first = Grid.filled(false)
    for spot in first.open { is_in_first.set(spot, true) }
    for second in gaps {
      if second.need > first.need { continue }
      shared = second.open.count(spot => is_in_first.at(spot))
      if first.need - second.need != first.open.size - shared { continue }
      taken = first.open.filter(spot => not second.open.has(spot))
      empty = second.open.filter(spot => not first.open.has(spot))
      if taken.is_empty() and empty.is_empty() { continue }
      return Step { reason: :compared(first.clue, second.clue), taken, empty }
    }
  }

  none
}

fn Solver.by_crowding(self, gaps: [Gap], known: Knowledge) -> Step? {
  for spot in @rink.spots() {
    if known.at(spot) != :open { continue }
    for gap in gaps {
      if gap.open.count(other => not @meetings.at(spot).at(other)) < gap.need {
        return Step { reason: :crowded(gap.clue), empty: [spot] }
      }
    }
  }

  none
}

// Solves a puzzle as a person would, by steps that can each be put into words. It never guesses.
import ./clue { Clue, Seating, answers, is_spaced }
import ./grid { Grid, Spot, are_distinct }
import ./knowledge { Knowledge, agrees }
import ./rink { Rink }

part proofs/solver

pub type Reason =
  // The clue has all of its skaters.
  | full(Clue)
  // The clue needs every spot that it has left.
  | just_enough(Clue)
  // A skater on the spot would close so much ice that the clue couldn't be met.
  | crowded(Clue)
  // The first clue needs more than the second, by just as many spots as it has to itself.
  | compared(Clue, Clue)

pub data Step { reason: Reason, taken: List<Spot> = [], empty: List<Spot> = [] }

pub spec fn Step.is_true_of(self, seating: Seating) -> Bool {
  (every spot in @taken { seating.at(spot) }) and every spot in @empty { not seating.at(spot) }
}

// Whether a step settles at least one spot, and only open spots of the rink.
pub spec fn Step.is_progress(self, rink: Rink, known: Knowledge) -> Bool {
  @taken.size + @empty.size > 0 and are_open(@taken, rink, known) and are_open(@empty, rink, known)
}

spec fn are_open(spots: [Spot], rink: Rink, known: Knowledge) -> Bool {
  every spot in spots { rink.has(spot) and known.at(spot) == :open }
}

pub fn Reason.clues(self) -> List<Clue> {
  match self {
    :full(clue) | :just_enough(clue) | :crowded(clue) => [clue]
    :compared(first, second) => [first, second]
  }
}

// Making a puzzle solves it many times, so this works out just once which spots ever meet.
pub type Solver { pub readonly rink: Rink, meetings: Grid<Grid<Bool>> }
  claim every spot: Spot { are_met_by(spot, @rink, @meetings.at(spot)) }

spec fn are_met_by(spot: Spot, rink: Rink, others: Grid<Bool>) -> Bool {
  every other: Spot {
    if others.at(other) {
      rink.has(spot) and rink.has(other) and rink.ever_meet(spot, other)
    }
  }
}

pub fn Solver.new(rink: Rink) -> Solver {
  claim result.rink == rink

  var meetings = Grid.filled(Grid.filled(false))
  for spot in rink.spots() {
    var met = Grid.filled(false)
    for other in rink.spots() {
      invariant are_met_by(spot, rink, met)

      met.set(other, rink.ever_meet(spot, other))
    }

    meetings.set(spot, met)
  }

  Solver { rink, meetings }
}

// The easiest step that there is.
pub fn Solver.next_step(self, clues: [Clue], known: Knowledge) -> Step? {
  spec are_real = every clue in clues { clue.spots == clue.source.spots_on(@rink) }
  claim if are_real and result is some(step) { step.is_progress(@rink, known) }
  claim if are_real and result is some(step) {
    every seating: Seating {
      if agrees(known, seating) and answers(@rink, clues, seating) { step.is_true_of(seating) }
    }
  }

  gaps = gaps_in(clues, known)
  prove every seating: Seating {
    if are_real and agrees(known, seating) and answers(@rink, clues, seating) {
      fills(seating, gaps)
    }
  } by {
    an_answer_fills_every_gap(@rink, clues, known, seating)
  }

  if by_counting(gaps) is some(step) { return step }
  if by_comparing(gaps) is some(step) { return step }
  @by_crowding(gaps, known)
}

// Every step from empty ice to the answer, or none if they don't get there.
pub fn Solver.solve(self, clues: [Clue]) -> List<Step>? {
  var known = Knowledge {}, steps = List<Step>()
  spots = @rink.spots()
  while spots.any(spot => known.at(spot) == :open) {
    step = try @next_step(clues, known)
    for spot in step.empty { known.facts.set(spot, :empty) }
    for skater in step.taken {
      known.facts.set(skater, :taken)
      for spot in spots {
        if @meetings.at(skater).at(spot) { known.facts.set(spot, :empty) }
      }
    }

    steps.push(step)
  }

  steps
}

// What's left of a clue that still has open spots.
type Gap { clue: read Clue, open: List<Spot>, need: Int }
  claim @open.size > 0

// Whether a seating has just as many skaters in each gap as it needs.
spec fn fills(seating: Seating, gaps: [Gap]) -> Bool {
  every gap in gaps {
    are_distinct(gap.open) and gap.open.count(spot => seating.at(spot)) == gap.need
  }
}

fn gaps_in(clues: [Clue], known: Knowledge) -> List<Gap> {
  claim every gap in result {
    clues.has(gap.clue)
      and gap.open == known.open_in(gap.clue)
      and gap.need == known.need_of(gap.clue)
  }

  var gaps = List<Gap>()
  for clue in clues {
    open = known.open_in(clue)
    if not open.is_empty() { gaps.push(Gap { clue, open, need: known.need_of(clue) }) }
  }

  gaps
}

spec fn settles_part_of(step: Step, gaps: [Gap]) -> Bool {
  step.taken.size + step.empty.size > 0
    and (every spot in step.taken {
      any gap in gaps { gap.open.has(spot) }
    })
    and every spot in step.empty {
      any gap in gaps { gap.open.has(spot) }
    }
}

fn by_counting(gaps: [Gap]) -> Step? {
  claim if result is some(step) { settles_part_of(step, gaps) }
  claim if result is some(step) {
    every seating: Seating {
      if fills(seating, gaps) { step.is_true_of(seating) }
    }
  }

  for gap in gaps {
    if gap.need == gap.open.size {
      return Step { reason: :just_enough(gap.clue), taken: gap.open }
    }
  }

  for gap in gaps {
    if gap.need == 0 { return Step { reason: :full(gap.clue), empty: gap.open } }
  }

  none
}

fn by_comparing(gaps: [Gap]) -> Step? {
  claim if result is some(step) { settles_part_of(step, gaps) }
  claim if result is some(step) {
    every seating: Seating {
      if fills(seating, gaps) { step.is_true_of(seating) }
    }
  }

  for first in gaps {
    // Most of the time that it takes to make a puzzle goes here, so a grid stands in for a search.
    var is_in_first = Grid.filled(false)
    for done, spot in first.open {
      invariant every it: Spot { is_in_first.at(it) == first.open[..done].has(it) }

      is_in_first.set(spot, true)
    }

    for second in gaps {
      if second.need > first.need { continue }
      shared = second.open.count(spot => is_in_first.at(spot))
      if first.need - second.need != first.open.size - shared { continue }
      taken = first.open.filter(spot => not second.open.has(spot))
      empty = second.open.filter(spot => not first.open.has(spot))
      if taken.is_empty() and empty.is_empty() { continue }
      step = Step { reason: :compared(first.clue, second.clue), taken, empty }
      prove every seating: Seating {
        if fills(seating, gaps) { step.is_true_of(seating) }
      } by {
        comparing_is_sound(first.open, second.open, seating)
      }

      return step
    }
  }

  none
}

fn Solver.by_crowding(self, gaps: [Gap], known: Knowledge) -> Step? {
  claim if result is some(step) { step.is_progress(@rink, known) }
  claim if result is some(step) {
    every seating: Seating {
      if fills(seating, gaps) and is_spaced(@rink, seating) { step.is_true_of(seating) }
    }
  }

  for spot in @rink.spots() {
    if known.at(spot) != :open { continue }
    for gap in gaps {
      if gap.open.count(other => not @meetings.at(spot).at(other)) < gap.need {
        prove every seating: Seating {
          if fills(seating, gaps) and is_spaced(@rink, seating) { not seating.at(spot) }
        } by {
          crowding_is_sound(self, spot, gap.open, seating)
        }

        return Step { reason: :crowded(gap.clue), empty: [spot] }
      }
    }
  }

  none
}

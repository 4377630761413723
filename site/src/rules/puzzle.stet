// A puzzle, and what's true of every one that can be made.
import ./board { Board }
import ./clue { Clue, Seating, answers, is_answer, is_spaced }
import ./grid { Spot }
import ./hour { Hour }
import ./rink { Line, Rink }
import ./solver { Step }
import ./uniqueness { is_only_answer, rules_out_all_but }

pub type Puzzle {
  pub readonly rink: Rink,
  pub readonly clues: List<Clue>,
  pub readonly answer: Seating,
}
  // Each clue counts just the spots that are in its line at its hour.
  claim every clue in @clues { clue.spots == clue.source.spots_on(@rink) }
  claim any clue in @clues { clue.source is :total }
  claim answers(@rink, @clues, @answer)
  claim is_only_answer(@answer, @rink, @clues)
  // No hour's clues are enough by themselves, so it takes evidence from at least two.
  claim every hour: Hour {
    any decoy: Seating { misleads(@rink, @clues, hour, decoy) }
  }

// Whether a wrong seating stays apart all day, and fits the total and every sign of one hour.
spec fn misleads(rink: Rink, clues: [Clue], hour: Hour, decoy: Seating) -> Bool {
  is_spaced(rink, decoy)
    and (every clue in clues {
      if clue.is_known_at(hour) { clue.holds_for(decoy) }
    })
    and not answers(rink, clues, decoy)
}

// This is the only way to make a puzzle. It gives none unless the proposal passes every check.
pub fn Puzzle.checked(rink: Rink, clues: [Clue], answer: Seating, steps: [Step]) -> Puzzle? {
  if not clues.all(clue => clue.spots == clue.source.spots_on(rink)) { return none }
  if not clues.any(clue => clue.source is :total) { return none }
  if not is_answer(rink, clues, answer) { return none }
  if not Hour.all.all(hour => has_decoy(rink, clues, answer, hour)) { return none }
  if not rules_out_all_but(answer, rink, clues, steps) { return none }
  Puzzle { rink, clues, answer }
}

// Looks for a skater who could be moved without this hour's clues noticing.
fn has_decoy(rink: Rink, clues: [Clue], answer: Seating, hour: Hour) -> Bool {
  claim if result {
    any decoy: Seating { misleads(rink, clues, hour, decoy) }
  }

  seen = clues.filter(clue => clue.is_known_at(hour))
  for from in rink.spots().filter(spot => answer.at(spot)) {
    for to in rink.spots().filter(spot => not answer.at(spot)) {
      var moved = copy answer
      moved.set(from, false)
      moved.set(to, true)
      if is_answer(rink, seen, moved) and not is_answer(rink, clues, moved) { return true }
    }
  }

  false
}

// The clue on a sign, or none if it was smudged out.
pub fn Puzzle.sign(self, hour: Hour, line: Line) -> Clue? {
  @clues.first_where(clue => clue.source == :sign(hour, line))
}

pub fn Puzzle.skater_count(self) -> Int {
  claim every clue in @clues {
    if clue.source is :total { result == clue.count }
  }

  @rink.spots().count(spot => @answer.at(spot))
}

pub fn Puzzle.is_solved_by(self, board: Board) -> Bool {
  @rink.spots().all(spot => (board.marks.at(spot) == :skater) == @answer.at(spot))
}

// Comparing with the answer is a fair test: the player wins just when their skaters fit every clue.
pub proof fn winning_is_fitting_the_clues(puzzle: Puzzle, board: Board, seating: Seating) {
  require every spot: Spot { seating.at(spot) == (board.marks.at(spot) == :skater) }
  claim puzzle.is_solved_by(board) == answers(puzzle.rink, puzzle.clues, seating)

  if puzzle.is_solved_by(board) {
    prove every clue in puzzle.clues { clue.holds_for(seating) } by {
      count_same(clue.spots, spot => seating.at(spot), spot => puzzle.answer.at(spot))
    }
  }
}

// What has been settled so far about each spot.
import ./board { Board, Mark }
import ./clue { Clue, Seating, is_spaced }
import ./grid { Grid, Spot }

pub type Fact = open | taken | empty

pub data Knowledge { facts: Grid<Fact> = Grid.filled(Fact.open) }

// What the player's marks say. A spot that would meet a skater counts as crossed out.
pub fn Knowledge.from_board(board: Board) -> Knowledge {
  claim every spot: Spot { result.at(spot) == fact_on(board, spot) }

  var known = Knowledge {}
  skaters = board.skaters()
  spots = board.rink.spots()
  for done, spot in spots {
    invariant every it: Spot {
      known.at(it) == if spots[..done].has(it) { fact_on(board, it) } else { Fact.open }
    }

    mark = board.marks.at(spot)
    if mark == :skater {
      known.facts.set(spot, :taken)
    } else if mark == :cross or skaters.any(other => board.rink.ever_meet(spot, other)) {
      known.facts.set(spot, :empty)
    }
  }

  known
}

pub spec fn fact_on(board: Board, spot: Spot) -> Fact {
  is_ruled_out = board.rink.has(spot) and any other: Spot {
    board.marks.at(other) == :skater and board.rink.ever_meet(spot, other)
  }

  match board.marks.at(spot) {
    :skater => :taken
    :cross => :empty
    :blank | :maybe_skater | :maybe_cross => if is_ruled_out { :empty } else { :open }
  }
}

pub fn Knowledge.at(self, spot: Spot) -> Fact { @facts.at(spot) }

pub fn Knowledge.open_in(self, clue: Clue) -> List<Spot> {
  clue.spots.filter(spot => @at(spot) == :open)
}

pub fn Knowledge.seated_in(self, clue: Clue) -> Int {
  clue.spots.count(spot => @at(spot) == :taken)
}

// The most skaters that a clue could end up with.
pub fn Knowledge.room_in(self, clue: Clue) -> Int { clue.spots.count(spot => @at(spot) != :empty) }

// How many more skaters a clue needs.
pub fn Knowledge.need_of(self, clue: Clue) -> Int { clue.count - @seated_in(clue) }

// A clue is broken if it has too many skaters, or too little room for them.
pub type Standing = unmet | met | broken

pub fn Knowledge.standing_of(self, clue: Clue) -> Standing {
  spec skaters = clue.spots.count(spot => @facts.at(spot) == :taken)
  spec open = clue.spots.count(spot => @facts.at(spot) == :open)
  claim (result == :met) == (skaters == clue.count)
  claim (result == :broken) == (skaters > clue.count or skaters + open < clue.count)

  // A sign is never red while there's a way to fill the open spots that would satisfy it.
  claim every seating: Seating {
    if agrees(self, seating) and clue.holds_for(seating) { result != :broken }
  } by {
    count_is_bounded(self, seating, clue.spots)
  }

  seated = @seated_in(clue)
  if seated > clue.count or @room_in(clue) < clue.count { return :broken }
  if seated == clue.count { :met } else { :unmet }
}

// Whether all that has been settled is true of a seating.
pub spec fn agrees(known: Knowledge, seating: Seating) -> Bool {
  every spot: Spot {
    known.at(spot) != if seating.at(spot) { Fact.empty } else { Fact.taken }
  }
}

// Whether every skater and cross on a board is true of a seating.
pub spec fn marks_agree(board: Board, seating: Seating) -> Bool {
  every spot: Spot {
    board.marks.at(spot) != if seating.at(spot) { Mark.cross } else { Mark.skater }
  }
}

pub proof fn a_dot_is_where_a_skater_would_be_refused(board: Board, spot: Spot) {
  require board.rink.has(spot) and board.marks.at(spot) == :blank
  claim (Knowledge.from_board(board).at(spot) == :empty) == (board.collision_at(spot) is not none)
}

pub proof fn right_marks_never_close_a_skaters_spot(board: Board, seating: Seating) {
  require is_spaced(board.rink, seating) and marks_agree(board, seating)
  claim agrees(Knowledge.from_board(board), seating)
}

proof fn count_is_bounded(known: Knowledge, seating: Seating, spots: [Spot]) {
  claim if agrees(known, seating) {
    spots.count(spot => known.at(spot) == :taken)
      <= spots.count(spot => seating.at(spot))
      <= spots.count(spot => known.at(spot) != :empty)
  }
}

// What has been settled so far about each spot.
import ./board { Board }
import ./clue { Clue }
import ./grid { Grid, Spot }

pub type Fact = open | taken | empty

pub data Knowledge { facts: Grid<Fact> = Grid.filled(Fact.open) }

// What the player's marks say. A spot that would meet a skater counts as crossed out.
pub fn Knowledge.from_board(board: Board) -> Knowledge {
  var known = Knowledge {}
  skaters = board.skaters()
  for spot in board.rink.spots() {
    mark = board.marks.at(spot)
    if mark == :skater {
      known.facts.set(spot, :taken)
    } else if mark == :cross or skaters.any(other => board.rink.ever_meet(spot, other)) {
      known.facts.set(spot, :empty)
    }
  }

  known
}

pub fn Knowledge.at(self, spot: Spot) -> Fact { @facts.at(spot) }

pub fn Knowledge.open_in(self, clue: Clue) -> List<Spot> {
  clue.spots.filter(spot => @at(spot) == :open)
}

pub fn Knowledge.seated_in(self, clue: Clue) -> Int {
  clue.spots.count(spot => @at(spot) == :taken)
}

// The most skaters that a clue could end up with.
pub fn Knowledge.room_in(self, clue: Clue) -> Int { clue.spots.count(spot => @at(spot) != :empty) }

// How many more skaters a clue needs.
pub fn Knowledge.need_of(self, clue: Clue) -> Int { clue.count - @seated_in(clue) }

// A clue is broken if it has too many skaters, or too little room for them.
pub type Standing = unmet | met | broken

pub fn Knowledge.standing_of(self, clue: Clue) -> Standing {
  seated = @seated_in(clue)
  if seated > clue.count or @room_in(clue) < clue.count { return :broken }
  if seated == clue.count { :met } else { :unmet }
}

// The player's marks, and the hour that the disk is turned to.
import ./grid { Grid, Spot, are_distinct }
import ./hour { Hour }
import ./rink { Rink }

// The last two are pencil notes, which no rule or hint takes any notice of.
pub type Mark = blank | skater | cross | maybe_skater | maybe_cross

pub fn Mark.counts(self) -> Bool { self is :skater | :cross }

// Marks are kept by spot and not by place, so turning the disk never has to move one.
pub type Board { pub readonly rink: Rink, pub readonly hour: Hour, pub readonly marks: Grid<Mark> }
  // Skaters never share a side, at any hour.
  claim every a: Spot {
    every b: Spot {
      if @marks.at(a) == :skater and @marks.at(b) == :skater { not @rink.ever_meet(a, b) }
    }
  }
  claim every spot: Spot { @rink.has(spot) or @marks.at(spot) == :blank }

// The reason that a skater was turned away: this other one would be beside them at this hour.
pub data Collision { other: Spot, hour: Hour }

pub fn Board.new(rink: Rink) -> Board {
  Board { rink, hour: :dawn, marks: Grid.filled(Mark.blank) }
}

// What someone on the shore sees at a place.
pub fn Board.seen_at(self, place: Spot) -> Mark { @marks.at(@rink.spot_at(place, @hour)) }

pub fn Board.skaters(self) -> List<Spot> {
  claim every spot: Spot { result.has(spot) == (@marks.at(spot) == :skater) }

  @rink.spots().filter(spot => @marks.at(spot) == :skater)
}

pub fn Board.is_blank(self) -> Bool { @marks == Grid.filled(Mark.blank) }

// The board after some clockwise quarter turns.
pub fn Board.turned(self, quarters: Int) -> Board {
  claim result.rink == @rink and identical(result.marks, @marks)
  claim Int(result.hour) == (Int(@hour) + quarters).floor_mod(4)

  Board { ..self, hour: Hour.after(Int(@hour) + quarters.floor_mod(4)) }
}

pub fn Board.turned_to(self, hour: Hour) -> Board { Board { ..self, hour } }

// The soonest collision that a skater on this spot would have, counting from the present hour.
pub fn Board.collision_at(self, spot: Spot) -> Collision? {
  claim (result is none) == every other: Spot {
    not (@marks.at(other) == :skater and @rink.ever_meet(spot, other))
  }

  claim if result is some(found) {
    @marks.at(found.other) == :skater and @rink.meet_at(spot, found.other, found.hour)
  }

  skaters = @skaters()
  for hour in @hour.day_ahead() {
    if skaters.first_where(it => @rink.meet_at(spot, it, hour)) is some(other) {
      return Collision { other, hour }
    }
  }

  none
}

// The places where any of these spots is beside a skater at this hour, in reading order.
pub fn Board.places_beside_skaters(self, spots: [Spot], hour: Hour) -> List<Spot> {
  claim are_distinct(result)
  claim every place: Spot {
    result.has(place)
      == (@rink.has(place) and spots.has(@rink.spot_at(place, hour)) and any skater: Spot {
        @marks.at(skater) == :skater and place.shares_side(@rink.place_of(skater, hour))
      })
  }

  skaters = @skaters()
  @rink.spots().filter(place => {
    spot = @rink.spot_at(place, hour)
    spots.has(spot) and skaters.any(skater => @rink.meet_at(spot, skater, hour))
  })
}

pub fn Board.mark(edit self, spot: Spot, mark: Mark) {
  require @rink.has(spot)
  claim fails == (mark == :skater and (old self).collision_at(spot) is not none)
  claim @hour == old @hour and @rink == old @rink
  claim every other: Spot {
    @marks.at(other) == if succeeds and other == spot { mark } else { (old @marks).at(other) }
  }

  if mark == :skater and @collision_at(spot) is some(collision) { fail collision }
  @marks.set(spot, mark)
}

pub proof fn a_turn_carries_every_mark(board: Board, place: Spot) {
  claim board.turned(1).seen_at(board.rink.turned(place)) == board.seen_at(place)
}

pub proof fn four_turns_restore_every_mark(board: Board) {
  claim identical(board.turned(1).turned(1).turned(1).turned(1), board)
  claim identical(board.turned(-1).turned(-1).turned(-1).turned(-1), board)
  claim identical(board.turned(1).turned(-1), board)
}

// This is the rule about skaters again, as someone on the shore would put it.
pub proof fn nobody_is_seen_side_by_side(board: Board, quarters: Int, a: Spot, b: Spot) {
  require (a.row - b.row).abs() + (a.column - b.column).abs() == 1
  claim board.turned(quarters).seen_at(a) != :skater or board.turned(quarters).seen_at(b) != :skater
}

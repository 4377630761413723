// The shape of the ice, and where the disk carries each part of it.
//
// A *spot* is a piece of ice, which is named for where it lies at dawn. A *place* is a row and a
// column as they're seen from the shore. On the fixed ice, the two are always the same.
import json { Json }
import ./grid { Coordinate, Spot, are_distinct }
import ./hour { Hour }

// Each diameter is chosen so that the saw passes about midway between two rings of spots.
pub table Rink | title: Str | side: Int | diameter_squared: Int {
  pond         | "Pond"     | 5         | 12
  cove         | "Cove"     | 6         | 14
  lake         | "Lake"     | 7         | 26
  fjord        | "Fjord"    | 8         | 42
}

pub Rink is Json

pub type Line = row(Coordinate) | column(Coordinate)

pub fn Line.has(self, place: Spot) -> Bool {
  match self {
    :row(row) => place.row == row
    :column(column) => place.column == column
  }
}

pub fn Rink.has(self, spot: Spot) -> Bool { spot.row < @side and spot.column < @side }

pub fn Rink.spots(self) -> List<Spot> {
  claim every spot: Spot { result.has(spot) == @has(spot) }
  claim are_distinct(result)

  var spots = List<Spot>()
  for row in 0..@side {
    for column in 0..@side {
      invariant every spot: Spot {
        spots.has(spot)
          == ((spot.column < @side and spot.row < row)
            or (spot.row == row and spot.column < column))
      }

      spots.push(Spot { row, column })
    }
  }

  spots
}

pub fn Rink.lines(self) -> List<Line> {
  claim result.size == 2 * @side
  claim every at in 0..@side { result[at] == :row(at) and result[@side + at] == :column(at) }

  List.filled_by(@side, row => Line.row(row)) + List.filled_by(@side, column => Line.column(column))
}

pub fn Rink.is_on_disk(self, spot: Spot) -> Bool {
  // These are twice the distances from the middle, which keeps them whole on an even side.
  down = 2 * spot.row - (@side - 1)
  across = 2 * spot.column - (@side - 1)
  @has(spot) and down * down + across * across < @diameter_squared
}

// Where a spot has been carried to by this hour.
pub fn Rink.place_of(self, spot: Spot, hour: Hour) -> Spot {
  if not @is_on_disk(spot) { return spot }
  last = @side - 1
  match hour {
    :dawn => spot
    :noon => Spot { row: spot.column, column: last - spot.row }
    :dusk => Spot { row: last - spot.row, column: last - spot.column }
    :midnight => Spot { row: last - spot.column, column: spot.row }
  }
}

// Which spot has been carried to a place by this hour.
pub fn Rink.spot_at(self, place: Spot, hour: Hour) -> Spot {
  claim @place_of(result, hour) == place

  @place_of(place, Hour.after(-Int(hour)))
}

pub fn Rink.spots_in(self, line: Line, hour: Hour) -> List<Spot> {
  claim every spot: Spot {
    result.has(spot) == (@has(spot) and line.has(@place_of(spot, hour)))
  }

  claim are_distinct(result)

  @spots().filter(spot => line.has(@place_of(spot, hour)))
}

pub fn Rink.meet_at(self, a: Spot, b: Spot, hour: Hour) -> Bool {
  spec here = @place_of(a, hour)
  spec there = @place_of(b, hour)
  claim result == ((here.row - there.row).abs() + (here.column - there.column).abs() == 1)

  @place_of(a, hour).shares_side(@place_of(b, hour))
}

pub fn Rink.ever_meet(self, a: Spot, b: Spot) -> Bool {
  claim result == any hour: Hour { @meet_at(a, b, hour) }

  Hour.all.any(hour => @meet_at(a, b, hour))
}

pub fn Rink.stay_apart(self, skaters: [Spot]) -> Bool {
  skaters.all(a => skaters.all(b => not @ever_meet(a, b)))
}

// Where one clockwise quarter turn takes whatever is at a place.
pub fn Rink.turned(self, place: Spot) -> Spot { @place_of(place, :noon) }

pub proof fn each_hour_is_a_quarter_turn_on(rink: Rink, spot: Spot, hour: Hour) {
  claim rink.place_of(spot, hour.next()) == rink.turned(rink.place_of(spot, hour))
  claim rink.turned(rink.turned(rink.turned(rink.turned(spot)))) == spot
}

pub proof fn no_spot_is_lost(rink: Rink, spot: Spot, hour: Hour) {
  claim rink.spot_at(rink.place_of(spot, hour), hour) == spot
  claim rink.is_on_disk(rink.place_of(spot, hour)) == rink.is_on_disk(spot)
}

// The two lemmas above would hold for a disk that stood still, or turned the other way.
pub proof fn only_the_disk_turns_and_clockwise(rink: Rink, spot: Spot, hour: Hour) {
  spec turned = rink.turned(spot)
  claim rink.place_of(spot, :dawn) == spot
  claim if rink.is_on_disk(spot) {
    // What was this far from the left and the top is now as far from the top and the right.
    turned.row == spot.column and rink.side - 1 - turned.column == spot.row
  } else {
    rink.place_of(spot, hour) == spot
  }
}

// Spots on the ice, and a value for each of them.

pub const largest_side = 8

pub type Coordinate = Int where 0 <= it < largest_side

// Rows count down from the top, and columns across from the left.
pub data Spot { row: Coordinate, column: Coordinate }

pub fn Spot.shares_side(self, other: Spot) -> Bool {
  claim result == ((@row - other.row).abs() + (@column - other.column).abs() == 1)

  (@row == other.row and (@column - other.column).abs() == 1)
    or (@column == other.column and (@row - other.row).abs() == 1)
}

pub spec fn are_distinct(spots: [Spot]) -> Bool {
  every later in 0..spots.size {
    every earlier in 0..later { spots[earlier] != spots[later] }
  }
}

// Every grid has room for the largest rink, so no spot is ever out of range.
pub type Grid<T> { rows: [[T; largest_side]; largest_side] }

pub fn Grid.filled<T: Copy>(value: T) -> Grid<T> {
  Grid { rows: [[value; largest_side]; largest_side] }
}

pub fn Grid.at(self, spot: Spot) -> read T { @rows[spot.row][spot.column] }

pub fn Grid.set(edit self, spot: Spot, take value: T) { @rows[spot.row][spot.column] = value }

pub proof fn equal_spot_by_spot<T: Equal>(a: Grid<T>, b: Grid<T>) {
  require every spot: Spot { a.at(spot) == b.at(spot) }
  claim a == b

  prove every row: Coordinate { a.rows[row] == b.rows[row] } by {
    prove every column: Coordinate { a.rows[row][column] == b.rows[row][column] } by {
      equal_at(a, b, Spot { row, column })
    }
  }
}

proof fn equal_at<T: Equal>(a: Grid<T>, b: Grid<T>, spot: Spot) {
  require every other: Spot { a.at(other) == b.at(other) }
  claim a.rows[spot.row][spot.column] == b.rows[spot.row][spot.column]
}

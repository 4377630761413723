fn picture(puzzle: Puzzle) -> Text {
  symbols = puzzle.rink.spots().map(spot => if puzzle.answer.at(spot) { "S" } else { "." })
  symbols.chunks(puzzle.rink.side).map(row => row.join("")).join(" ")
}

// The rows' signs, and then the columns'.
fn signs_at(puzzle: Puzzle, hour: Hour) -> Text {
  counts = puzzle.rink.lines().map(line => puzzle.sign(hour, line).map(it => "{it.count}") else "-")
  counts.chunks(puzzle.rink.side).map(half => half.join("")).join(" ")
}

test "every sign tells the truth, and every hour has some that are smudged and some that aren't" {
  puzzle = generate(each(Rink.all), each(1, 2, 9999))
  rink = puzzle.rink
  expect puzzle.skater_count() == recipe_for(rink).skaters
  for hour in Hour.all {
    places = rink.spots().filter(place => puzzle.answer.at(rink.spot_at(place, hour)))
    legible = rink.lines().filter(line => puzzle.sign(hour, line) is not none)
    expect 3 <= legible.size < rink.lines().size
    for line in legible {
      counted = match line {
        :row(row) => places.count(place => place.row == row)
        :column(column) => places.count(place => place.column == column)
      }

      expect puzzle.sign(hour, line)?.count == counted
    }
  }
}

// The answer, and then the signs of each hour.
fn written_out(rink: Rink, number: Int) -> List<Text> {
  puzzle = generate(rink, number)
  [picture(puzzle), Hour.all.map(hour => signs_at(puzzle, hour)).join(" | ")]
}

// Saved marks are kept by rink and number, so a change here would spoil people's games.
// test/most_puzzles.sh pins most of the rest, and slow/every_puzzle.sh all of them, but these show
// at a glance what has changed.
test "the first and last puzzles of each rink don't change" {
  expect written_out(:pond, 1)
    == [".S.S. ....S ...S. ..S.. ....S", "-1--- -1--2 | -1--1 ---1- | 221-- ----- | -2-0- 0----"]
  expect written_out(:pond, 9999)
    == ["S..S. ..... ...S. ..S.S ...S.", "2---1 -0--- | --1-1 --1-- | -1--- -1-21 | 21-1- -----"]
  expect written_out(:cove, 1) == [
    ".S.... S....S ..S... .S..S. ..S... .S...S",
    "12---- ---01- | 1---12 1----- | -321-- ---2-- | 1---12 --1---",
  ]
  expect written_out(:cove, 9999) == [
    "S...S. ..S... ...... .S..S. S....S .S..S.",
    "-1-2-- -21--- | -1-0-2 2----- | -----2 -2--31 | ---132 2-----",
  ]
  expect written_out(:lake, 1) == [
    "S....S. ......S .S..S.. ......S ...S.S. ....S.S S....S.",
    "----22- 2---2-- | ------2 -12---3 | ---121- -----3- | -2--02- ---0---",
  ]
  expect written_out(:lake, 9999) == [
    "...S.S. ....... .S.S.S. ......S .S...S. S...S.S .....S.",
    "------- --02-42 | -----4- -1--32- | ------- 121---2 | 2-12--- --3----",
  ]
  expect written_out(:fjord, 1) == [
    ".S.S.S.. ....S..S S..S..S. .....S.. ..S.S.S. ........ ...S.... ..S.S.S.",
    "---130-- --2-3--- | 3-2-2-2- -----3-- | ----12-3 -3------ | --2--10- -2----2-",
  ]
  expect written_out(:fjord, 9999) == [
    "S.S....S ....S... ..S..S.S ....S... ..S..... .....S.. S.S.S..S .S....S.",
    "---1--4- --4-3--- | ----32-- 2------3 | -2-1---- -----3-3 | -0-303-- --------",
  ]
}

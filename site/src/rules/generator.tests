import ./rink { Line }

fn picture(puzzle: Puzzle) -> Text {
  symbols = puzzle.rink.spots().map(spot => if puzzle.answer.at(spot) { "S" } else { "." })
  symbols.chunks(puzzle.rink.side).map(row => row.join("")).join(" ")
}

// The rows' signs, and then the columns'.
fn signs_at(puzzle: Puzzle, hour: Hour) -> Text {
  counts = puzzle.rink.lines().map(line => puzzle.sign(hour, line).map(it => "{it.count}") else "-")
  counts.chunks(puzzle.rink.side).map(half => half.join("")).join(" ")
}

test "every sign tells the truth, and every hour has some that are smudged and some that aren't" {
  puzzle = generate(each(Rink.all), each(1, 2, 9999))
  rink = puzzle.rink
  expect puzzle.skater_count() == recipe_for(rink).skaters
  for hour in Hour.all {
    places = rink.spots().filter(place => puzzle.answer.at(rink.spot_at(place, hour)))
    legible = rink.lines().filter(line => puzzle.sign(hour, line) is not none)
    expect 3 <= legible.size < rink.lines().size
    for line in legible {
      counted = match line {
        :row(row) => places.count(place => place.row == row)
        :column(column) => places.count(place => place.column == column)
      }

      expect puzzle.sign(hour, line)?.count == counted
    }
  }
}

// Saved marks are kept by rink and number, so a change here would spoil people's games.
test "the puzzles don't change" {
  pond = generate(:pond, 1)
  expect picture(pond) == ".S.S. ....S ...S. ..S.. ....S"
  expect Hour.all.map(hour => signs_at(pond, hour))
    == ["-1--- -1--2", "-1--1 ---1-", "221-- -----", "-2-0- 0----"]
  expect signs_at(generate(:cove, 1), :dawn) == "12---- ---01-"
  expect signs_at(generate(:lake, 1), :dawn) == "----22- 2---2--"
  expect signs_at(generate(:fjord, 1), :dawn) == "---130-- --2-3---"
}

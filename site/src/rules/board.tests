import ./helpers { spot }

test "a turn carries the disk's marks and notes, and leaves the rest" {
  var board = Board(:pond)
  board.mark(spot("B2"), :skater)
  board.mark(spot("C2"), :maybe_cross)
  board.mark(spot("A1"), :maybe_skater)

  turned = board.turned(1)
  expect turned.seen_at(spot("D2")) == :skater and turned.seen_at(spot("B2")) == :blank
  expect turned.seen_at(spot("D3")) == :maybe_cross
  expect turned.seen_at(spot("A1")) == :maybe_skater
}

test "a skater is refused for a meeting that's hours away" {
  var board = Board(:pond)
  board.mark(spot("C2"), :skater)
  expect board.mark(spot("C5"), :skater) fails Collision { hour: :dusk, .. }
  expect board.skaters() == [spot("C2")]
}

test "neighbors for all time are reported at the hour that's showing" {
  var board = Board(:pond).turned(3)
  board.mark(spot("A1"), :skater)
  expect board.collision_at(spot("B1")) == Collision { other: spot("A1"), hour: :midnight }
}

test "corners may touch, and a pencil note may go anywhere" {
  var board = Board(:pond)
  board.mark(spot("C3"), :skater)
  expect board.mark(spot("B2"), :skater) succeeds
  expect board.mark(spot("C2"), :maybe_skater) succeeds
}

type Step = turn | mark(Spot, Mark)

// The model is a sheet of paper whose middle is really copied round at each turn.
fn turn_paper(rink: Rink, paper: Grid<Mark>) -> Grid<Mark> {
  var turned = paper
  for place in rink.spots().filter(it => rink.is_on_disk(it)) {
    turned.set(place, paper.at(Spot { row: rink.side - 1 - place.column, column: place.row }))
  }

  turned
}

fn skaters_ever_meet(rink: Rink, take paper: Grid<Mark>) -> Bool {
  for _ in 0..4 {
    skaters = rink.spots().filter(place => paper.at(place) == :skater)
    if skaters.any(a => skaters.any(b => a.shares_side(b))) { return true }
    paper = turn_paper(rink, paper)
  }

  false
}

test "a board agrees with a sheet of paper" (rink: Rink, steps: List<Step>) {
  var board = Board(rink), paper = Grid.filled(Mark.blank)
  for step in steps {
    match step {
      :turn => {
        board = board.turned(1)
        paper = turn_paper(rink, paper)
      }
      :mark(anywhere, mark) => {
        place = Spot { row: anywhere.row % rink.side, column: anywhere.column % rink.side }
        before = copy paper.at(place)
        paper.set(place, mark)
        if skaters_ever_meet(rink, paper) { paper.set(place, before) }
        board.mark(rink.spot_at(place, board.hour), mark) catch _ {}
      }
    }

    expect rink.spots().all(place => board.seen_at(place) == paper.at(place))
  }
}

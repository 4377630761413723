import ./board { Collision }
import ./generator { generate }
import ./grid { Grid }
import ./helpers { spot, spots }
import ./rink { Rink }

test "a lock is reported ahead of a collision, and only when the mark would change" {
  var play = Play(Board(:pond))
  play.mark(spot("B1"), :cross)
  play.suppose(spot("A1"), :skater)
  expect play.mark(spot("B1"), :skater) fails Locked {}
  expect play.mark(spot("A1"), :blank) fails Locked {}
  expect play.mark(spot("A2"), :skater) fails Collision { .. }
  expect play.mark(spot("B1"), :cross) succeeds
}

test "a cross is ruled out by a skater, even if a trial skater has since stood beside it" {
  var play = Play(Board(:pond))
  play.suppose(spot("A1"), :cross)
  play.mark(spot("B1"), :skater)
  play.end_trial(:rule_out)
  expect play.board.skaters() == spots("A1")
}

test "only a win keeps a trial by itself" {
  puzzle = generate(:pond, 1)
  var play = Play(Board(:pond))
  play.suppose(spot("B1"), :skater)
  for skater in spots("D1 E2 D3 C4 E5") {
    expect play.trial is not none
    play.mark(skater, :skater)
    play.keep_if_won(puzzle)
  }

  expect play.trial is none and play.board.skaters().size == 6
}

type Step = turn(Hour) | mark(Spot, Mark) | suppose(Spot, Mark) | end(Ending)

// The model lays tracing paper over the firm marks, and writes a trial's changes on that.
data Desk { rink: Rink, sheet: Grid<Mark>, tracing: Map<Spot, Mark> = Map() }

fn Desk.at(self, it: Spot) -> Mark { @tracing.get(it) else @sheet.at(it) }

fn Desk.would_meet_a_skater(self, it: Spot) -> Bool {
  @rink.spots().any(other => @at(other) == :skater and @rink.ever_meet(it, other))
}

fn Desk.footing(self, it: Spot) -> Footing? {
  if @tracing.is_empty() or @at(it) is not (:skater | :cross) { return none }
  if not @tracing.has(it) { return :firm }
  if @tracing.keys()[0] == it { :supposed } else { :trial }
}

fn Desk.write(edit self, it: Spot, mark: Mark, is_supposed: Bool) {
  if mark == :skater and @would_meet_a_skater(it) { return }
  if @footing(it) is some(:firm | :supposed) { return }
  was_open = @at(it) is not (:skater | :cross) and not @would_meet_a_skater(it)
  if not @tracing.is_empty() or (is_supposed and was_open and mark is :skater | :cross) {
    @tracing[it] = mark
  } else {
    @sheet.set(it, mark)
  }
}

fn Desk.lift(edit self, ending: Ending) {
  for index, it in @tracing.keys() {
    if ending == :keep { @sheet.set(it, @at(it)) }
    if ending == :rule_out and index == 0 {
      @sheet.set(it, if @at(it) == :cross { :skater } else { :cross })
    }
  }

  @tracing = Map()
}

test "trials agree with tracing paper" (rink: Rink, steps: List<Step>) {
  var play = Play(Board(rink)), desk = Desk { rink, sheet: Grid.filled(Mark.blank) }
  var hour = Hour.dawn
  for step in steps {
    match step {
      :turn(chosen) => {
        play = play.turned_to(chosen)
        hour = chosen
      }
      :mark(anywhere, mark) | :suppose(anywhere, mark) => {
        // A corner that has both disk and fixed ice is small enough for marks to meet often.
        it = Spot { row: anywhere.row % 3, column: anywhere.column % 3 }
        is_supposed = step is :suppose(_, _) and play.trial is none
        desk.write(it, mark, is_supposed)
        (if is_supposed { play.suppose(it, mark) } else { play.mark(it, mark) }) catch _ {}
      }
      :end(ending) => {
        desk.lift(ending)
        play.end_trial(ending)
      }
    }

    expect play.board.hour == hour and play.way_back().marks == desk.sheet
    expect rink.spots().all(it => play.board.marks.at(it) == desk.at(it))
    expect rink.spots().all(it => play.footing_of(it) == desk.footing(it))
  }
}

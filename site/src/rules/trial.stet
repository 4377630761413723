// Supposing a mark, following it, and finding the way back.
import ./board { Board, Mark }
import ./grid { Spot }
import ./hour { Hour }
import ./knowledge { fact_on }
import ./puzzle { Puzzle }

// The supposed spot, and the ice as it was just before. That's kept at dawn, so that two trials are
// equal wherever their disks were turned.
pub data Trial { spot: Spot, before: Board }

// All that a move can change. `board` has the firm marks and the trial marks alike, so dots,
// refusals and signs needn't know about trials, and a Board's own claims keep the skaters apart.
pub type Play { pub readonly board: Board, pub readonly trial: Trial? }
  claim if @trial is some(trial) { leads_to(trial, @board) }
  // Only an ending or a win closes a trial, and nothing changes its way back.
  claim every method except [end_trial, keep_if_won] {
    if old @trial is some(trial) { @trial == trial }
  }

// The supposition is on a spot that was open, and every firm mark is still there.
pub spec fn leads_to(trial: Trial, board: Board) -> Bool {
  trial.before.rink == board.rink
    and trial.before.hour == :dawn
    and fact_on(trial.before, trial.spot) == :open
    and board.marks.at(trial.spot) is :skater | :cross
    and every spot: Spot {
      mark = trial.before.marks.at(spot)
      if mark is :skater | :cross { board.marks.at(spot) == mark }
    }
}

pub type Footing = firm | trial | supposed

pub table Ending | title: Str {
  keep           | "Keep"
  go_back        | "Go back"
  rule_out       | "Rule it out"
}

pub data Locked {}

pub fn Play.new(board: Board) -> Play { Play { board, trial: none } }

// Takes up a trial that was saved. It's none unless the trial could have led to this board.
pub fn Play.resumed(trial: Trial, board: Board) -> Play? {
  require board.rink == trial.before.rink and trial.before.hour == :dawn
  claim (result is not none) == leads_to(trial, board)
  claim if result is some(play) { play.board == board and play.trial == trial }

  if not (board.marks.at(trial.spot).counts() and is_open(trial.before, trial.spot)) { return none }
  firm = board.rink.spots().filter(spot => trial.before.marks.at(spot).counts())
  if firm.any(spot => board.marks.at(spot) != trial.before.marks.at(spot)) { return none }
  Play { board, trial }
}

// Whether two are the same but for the hour.
pub fn Play.matches(self, other: Play) -> Bool {
  claim if @board.rink == other.board.rink {
    result == (@turned_to(:dawn) == other.turned_to(:dawn))
  }

  @board.marks == other.board.marks and @trial == other.trial
}

fn is_open(board: Board, spot: Spot) -> Bool {
  require board.rink.has(spot)
  claim result == (fact_on(board, spot) == :open)

  not board.marks.at(spot).counts() and board.collision_at(spot) is none
}

// The firm marks, with the notes from before any trial.
pub fn Play.way_back(self) -> Board {
  claim result.marks == if @trial is some(trial) { trial.before.marks } else { @board.marks }

  if @trial is some(trial) { trial.before.turned_to(@board.hour) } else { @board }
}

// How a skater or a cross stands in the trial. It's none for any other spot, or if there's no
// trial.
pub fn Play.footing_of(self, spot: Spot) -> Footing? {
  trial = try @trial
  if not @board.marks.at(spot).counts() { return none }
  if spot == trial.spot { return :supposed }
  if trial.before.marks.at(spot).counts() { :firm } else { :trial }
}

pub fn Play.is_locked(self, spot: Spot) -> Bool {
  claim result
    == (@trial is some(trial)
      and (spot == trial.spot or trial.before.marks.at(spot) is :skater | :cross))

  @footing_of(spot) is some(:firm | :supposed)
}

pub fn Play.turned(self, quarters: Int) -> Play {
  claim result.trial == @trial and result.board == @board.turned(quarters)

  Play { ..self, board: @board.turned(quarters) }
}

pub fn Play.turned_to(self, hour: Hour) -> Play {
  claim result.trial == @trial and result.board.marks == @board.marks and result.board.hour == hour

  Play { ..self, board: @board.turned_to(hour) }
}

pub fn Play.mark(edit self, spot: Spot, mark: Mark) {
  require @board.rink.has(spot)
  claim fails
    == (((old self).is_locked(spot) and mark != (old @board).marks.at(spot))
      or (mark == :skater and (old @board).collision_at(spot) is not none))
  claim @trial == old @trial and @board.hour == old @board.hour
  claim every other: Spot {
    @board.marks.at(other)
      == if succeeds and other == spot { mark } else { (old @board).marks.at(other) }
  }

  if @is_locked(spot) and mark != @board.marks.at(spot) { fail Locked {} }
  @board.mark(spot, mark)
}

// Makes a mark, which starts a trial if it's a skater or a cross on an open spot.
pub fn Play.suppose(edit self, spot: Spot, mark: Mark) {
  require @board.rink.has(spot) and @trial is none
  claim fails == (mark == :skater and (old @board).collision_at(spot) is not none)
  claim (@trial is not none) == (mark is :skater | :cross and fact_on(old @board, spot) == :open)
  claim if @trial is some(trial) {
    trial.spot == spot and trial.before.marks == old @board.marks
  }

  claim @board.hour == old @board.hour
  claim every other: Spot {
    @board.marks.at(other)
      == if succeeds and other == spot { mark } else { (old @board).marks.at(other) }
  }

  before = @board.turned_to(:dawn)
  @board.mark(spot, mark)
  if mark.counts() and is_open(before, spot) { @trial = Trial { spot, before } }
}

pub fn Play.end_trial(edit self, ending: Ending) {
  // So the skater that "Rule it out" seats is never refused.
  claim never panics
  claim @trial is none and @board.hour == old @board.hour and @board.rink == old @board.rink
  claim every spot: Spot {
    was = (old @board).marks.at(spot)
    @board.marks.at(spot) == match (old @trial, ending) {
      (none, _) | (_, :keep) => was
      (some(trial), :rule_out) if spot == trial.spot => if was == :skater {
        Mark.cross
      } else {
        Mark.skater
      }
      (some(trial), _) => trial.before.marks.at(spot)
    }
  }

  supposed = @trial?.spot else return
  var board = if ending == :keep { copy @board } else { @way_back() }
  if ending == :rule_out {
    opposite = if @board.marks.at(supposed) == :skater { Mark.cross } else { Mark.skater }
    board.mark(supposed, opposite) catch _ { panic("the supposed spot was open") }
  }

  self = Play(board)
}

pub fn Play.keep_if_won(edit self, puzzle: Puzzle) {
  claim @board == old @board
  claim @trial == if puzzle.is_solved_by(@board) { none } else { old @trial }

  if puzzle.is_solved_by(@board) { @trial = none }
}

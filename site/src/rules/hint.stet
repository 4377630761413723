// Finds the next thing that the player could work out, and says why it follows.
import ./board { Board, Mark }
import ./clue { Clue }
import ./grid { Spot }
import ./hour { Hour }
import ./knowledge { Knowledge, fact_on, marks_agree, right_marks_never_close_a_skaters_spot }
import ./puzzle { Puzzle }
import ./solver { Solver, Step }
import ./wording { capitalized, clue_name, listed, place_name }

// `clues` are those that the text names, and `hours` are all that it mentions, in order.
pub data Hint {
  text: Text,
  clues: List<Clue> = [],
  hours: List<Hour> = [],
  changes: List<(Spot, Mark)> = [],
}

// Gives none once the puzzle is solved. Mistakes come first, since nothing sound follows from one.
pub fn hint_for(puzzle: Puzzle, board: Board) -> Hint? {
  require board.rink == puzzle.rink
  claim if puzzle.is_solved_by(board) {
    result is none
  } else if marks_agree(board, puzzle.answer) {
    if result is some(hint) { adds_right_marks(hint, puzzle, board) }
  } else {
    result is some(hint) and removes_a_wrong_mark(hint, puzzle, board)
  }

  if puzzle.is_solved_by(board) { return none }
  if mistake_on(puzzle, board) is some(hint) { return hint }
  known = Knowledge.from_board(board)
  proof right_marks_never_close_a_skaters_spot(board, puzzle.answer)
  step = try Solver(puzzle.rink).next_step(puzzle.clues, known)
  var hint = Position { clues: puzzle.clues, board, known }.explain(step)
  hint.changes =
    step.taken.map(spot => (spot, Mark.skater)) + step.empty.map(spot => (spot, Mark.cross))
  hint
}

pub spec fn adds_right_marks(hint: Hint, puzzle: Puzzle, board: Board) -> Bool {
  hint.changes.size > 0 and every change in hint.changes {
    (spot, mark) = change
    puzzle.rink.has(spot)
      and fact_on(board, spot) == :open
      and mark == if puzzle.answer.at(spot) { Mark.skater } else { Mark.cross }
  }
}

pub spec fn removes_a_wrong_mark(hint: Hint, puzzle: Puzzle, board: Board) -> Bool {
  hint.changes is [(spot, :blank)]
    and board.marks.at(spot) == if puzzle.answer.at(spot) { Mark.cross } else { Mark.skater }
}

// So a hint can always be followed, in whatever order its marks are made.
pub proof fn a_right_skater_is_never_refused(puzzle: Puzzle, board: Board, spot: Spot) {
  require board.rink == puzzle.rink and marks_agree(board, puzzle.answer)
  require puzzle.rink.has(spot) and puzzle.answer.at(spot)
  claim board.collision_at(spot) is none
}

fn mistake_on(puzzle: Puzzle, board: Board) -> Hint? {
  for spot in puzzle.rink.spots() {
    text = match (board.marks.at(spot), puzzle.answer.at(spot)) {
      (:skater, false) =>
        "The ringed skater is in the wrong spot. No seating with them there fits all four hours."
      (:cross, true) =>
        "The ringed cross is wrong. No seating that leaves its spot empty fits all four hours."
      else => continue
    }

    return Hint { text, changes: [(spot, :blank)] }
  }

  none
}

fn Hint.about(clues: [Clue], text: Str) -> Hint {
  var hint = Hint { text }
  for clue in clues { hint.cite(clue) }
  hint
}

fn Hint.cite(edit self, clue: Clue) {
  @clues.push(clue)
  if clue.hour() is some(hour) { @mention(hour) }
}

fn Hint.mention(edit self, hour: Hour) {
  if not @hours.has(hour) { @hours.push(hour) }
}

fn Hint.say(edit self, sentence: Str) { @text.add(" {capitalized(sentence)}") }

type Position { clues: [Clue], board: read Board, known: read Knowledge }

fn Position.explain(self, step: Step) -> Hint {
  match step.reason {
    :full(clue) => @explain_full(clue, step.empty)
    :just_enough(clue) => @explain_just_enough(clue)
    :crowded(clue) => @explain_crowded(clue, step.empty[0])
    :compared(first, second) => @explain_compared(first, second, step)
  }
}

fn Position.explain_full(self, clue: Clue, emptied: [Spot]) -> Hint {
  has = match clue.count {
    0 => "has no skaters, so all of it is empty"
    1 => "already has its one skater, so the rest of it is empty"
    else => "already has its {clue.count} skaters, so the rest of it is empty"
  }

  var hint = Hint.about([clue], "{capitalized(clue_name(clue))} {has}.")
  narrowed = @signs_at_other_hours(clue, emptied).filter(other => @known.need_of(other) > 0)
  if narrowed.min_by(other => @spare_room(other, emptied)) is some(other) {
    hint.say("That narrows down {clue_name(other)}.")
    hint.cite(other)
  }

  hint
}

fn Position.explain_just_enough(self, clue: Clue) -> Hint {
  var hint = Hint.about([clue], "{capitalized(@needs(clue))}.")
  closed = clue.spots.filter(spot => @known.at(spot) == :empty)
  others = @signs_at_other_hours(clue, closed)
  if others.first_where(it => @known.need_of(it) == 0) is some(other) {
    count = closed.count(spot => other.spots.has(spot))
    hint.say("{clue_name(other)} rules out {count} of its spots.")
    hint.cite(other)
  }

  skaters = @board.skaters()
  hours = closed.filter_map(spot => @first_meeting(spot, skaters, clue))
  if hours.first_where(hour => not clue.is_known_at(hour)) is some(hour) {
    hint.say(@beside_skaters(clue, hour))
    hint.mention(hour)
  }

  hint.say("It has room only on {ringed(@known.need_of(clue))}.")
  hint
}

fn Position.explain_crowded(self, clue: Clue, spot: Spot) -> Hint {
  open = @known.open_in(clue)
  meetings = open.filter_map(other => @first_meeting(other, [spot], clue))
  hours = Hour.all.filter(hour => meetings.has(hour))
  var hint = Hint.about([clue], "{capitalized(@needs(clue))}, and has {open.size} open spots.")
  when = listed(hours.map(hour => "{hour.name}"))
  hint.say("A skater on the ringed spot would stand beside {meetings.size} of them, at {when}.")
  hint.say("That would leave too few, so the ringed spot is empty.")
  for hour in hours { hint.mention(hour) }
  hint
}

fn Position.explain_compared(self, first: Clue, second: Clue, step: Step) -> Hint {
  var hint = Hint.about([first, second], "{capitalized(@needs(first))}, and {@needs(second)}.")
  if step.taken.is_empty() {
    hint.say("All the open spots of the first are in the second too.")
  } else {
    own = step.taken.size.with_noun("other open spot", "other open spots")
    hint.say("The spots that they share can take at most {@known.need_of(second)}.")
    hint.say("The first needs that many there, and must also fill its {own}.")
  }

  if not step.empty.is_empty() {
    hint.say("That leaves nobody for the rest of {clue_name(second)}.")
  }

  hint
}

fn Position.needs(self, clue: Clue) -> Text {
  need = @known.need_of(clue)
  more = if need < clue.count { "more " } else { "" }
  "{clue_name(clue)} needs {need.with_noun("{more}skater", "{more}skaters")}"
}

// The disk bends a line, so its spots are named. The whole rink would have too many to list.
fn Position.beside_skaters(self, clue: Clue, hour: Hour) -> Text {
  places = @board.places_beside_skaters(clue.spots, hour)
  names = if clue.source is :total { "" } else { " ({listed(places.map(place_name))})" }
  "At {hour.name}, {places.size} of its spots{names} would be beside a skater."
}

fn ringed(count: Int) -> Text {
  if count == 1 { "the ringed spot" } else { "the {count} ringed spots" }
}

// The signs from other hours than the clue's that count any of these spots.
fn Position.signs_at_other_hours(self, clue: Clue, spots: [Spot]) -> List<Clue> {
  @clues.filter(other => {
    other.hour() is some(hour) and clue.hour() != hour and spots.any(spot => other.spots.has(spot))
  })
}

// How many more open spots than it needs a clue will have, once these are crossed out.
fn Position.spare_room(self, clue: Clue, emptied: [Spot]) -> Int {
  @known.open_in(clue).count(spot => not emptied.has(spot)) - @known.need_of(clue)
}

// When a spot first meets any of the others, counting from the clue's own hour.
fn Position.first_meeting(self, spot: Spot, others: [Spot], clue: Clue) -> Hour? {
  day = (clue.hour() else @board.hour).day_ahead()
  day.first_where(hour => others.any(other => @board.rink.meet_at(spot, other, hour)))
}

// The puzzle that's being played, and the player's work on it.
//
// A tap goes from `use_tool` to `save_over`, through the functions between them, in their order.
import extra/undo
import ../rules/board { Board, Collision, Mark }
import ../rules/clue { Clue }
import ../rules/generator { generate }
import ../rules/grid { Spot }
import ../rules/hint { Hint, hint_for }
import ../rules/hour { Hour }
import ../rules/knowledge { Knowledge }
import ../rules/puzzle_id { PuzzleId, PuzzleNumber }
import ../rules/rink { Rink }
import ../rules/tool { Tool, mark_after }
import ../rules/trial { Ending, Locked, Play }
import ./motion
import ./save

// Why a spot couldn't be marked.
pub type Refusal = too_close(Spot, Collision) | locked(Spot)

// What the page has to say. Whatever changes the marks puts it back to the progress, but a sign
// that made them then lights itself again.
pub type Notice =
  | progress
  | refusal(Refusal)
  | hint(Hint)
  | sign(Clue)
  // Two of the skaters that the sign asks for would meet.
  | refused_sign(Clue, Spot, Collision)
  | smudge

var id = save.logbook.latest_on(save.logbook.latest_rink())
pub var puzzle = generate(@id.rink, @id.number)
pub var play = save.logbook.play_for(@id)
pub var history = undo.History<Play>.new()
pub var tool = Tool.skater
pub var notice = Notice.progress

// Whether Suppose has been pressed, and the page is waiting for the supposition.
pub var is_waiting = false

// Once a puzzle is solved, the disk goes round by itself until it's turned to an hour.
pub var is_running = false

pub live number = @id.number
pub live board = @play.board
pub live known = Knowledge.from_board(@board)
pub live is_solved = @puzzle.is_solved_by(@board)
pub live solved_count = save.logbook.solved_count(@board.rink)
pub live quarters = F64(Int(@board.hour)) + motion.lead

// Neither Suppose nor Hint is on offer otherwise. A hint would give a trial's outcome away.
pub live is_in_plain_play = not @is_solved and @play.trial is none

pub live lit_clues: List<Clue> = match @notice {
  :hint(hint) => hint.clues
  :sign(clue) | :refused_sign(clue, _, _) => [clue]
  else => []
}

// However the answer came to be on the ice, it's a win.
tested claim if @is_solved { @play.trial is none and save.logbook.was_solved(@id) }

pub fn go_to_rink(rink: Rink) {
  if rink != @board.rink { open(save.logbook.latest_on(rink)) }
}

pub fn go_to_number(chosen: PuzzleNumber) {
  if chosen != @number { open(PuzzleId { ..@id, number: chosen }) }
}

pub fn leaf(step: Int) {
  if PuzzleNumber.of(@number + step) is some(next) { go_to_number(next) }
}

fn open(chosen: PuzzleId) {
  @id = chosen
  @puzzle = generate(chosen.rink, chosen.number)
  @play = save.logbook.play_for(chosen).turned_to(@board.hour)
  @history.clear()
  @notice = :progress
  @is_waiting = false
  turn_to(:dawn)
  save.change(it => it.note_opened(chosen))
  follow_save()
}

task open_first_puzzle { follow_save() }

pub fn pick_up(chosen: Tool) { @tool = chosen }

pub fn use_tool(used: Tool, spot: Spot) {
  if @is_solved { return }
  mark = mark_after(used, @board.marks.at(spot))
  mark_spots([(spot, mark)], is_supposed: @is_waiting) catch refusal { @notice = :refusal(refusal) }
}

// Makes all of these marks in one move, or else fails with a Refusal and makes none.
pub fn mark_spots(changes: [(Spot, Mark)], is_supposed: Bool = false) {
  var marked = copy @play
  for (spot, mark) in changes {
    (if is_supposed { marked.suppose(spot, mark) } else { marked.mark(spot, mark) }) catch reason {
      match reason {
        Collision(collision) => fail Refusal.too_close(spot, collision)
        Locked(_) => fail Refusal.locked(spot)
      }
    }
  }

  make_move(marked)
}

// A move is one step for Undo.
fn make_move(next: Play) {
  if next != @play { @history.record(@play) }
  show_and_save(next)
}

fn show_and_save(next: Play) {
  seen = copy @play
  put_on_ice(next)
  save_over(seen)

  // If the move was dropped, this shows the marks that it would have erased.
  follow_save()
}

// Changing the marks never turns the disk.
fn put_on_ice(next: Play) {
  if not next.matches(@play) { @is_waiting = false }
  @play = next.turned_to(@board.hour)
  @notice = :progress
  @is_running = @is_solved and not motion.is_reduced()
}

// Saves what's on the ice, unless the logbook has moved on from `seen`. Every win passes through
// here, where it keeps its trial and is counted.
fn save_over(seen: Play) {
  @play.keep_if_won(@puzzle)
  (current, shown, has_won) = (@number, copy @play, @is_solved)
  save.change(it => it.note_marks(current, seen, shown, has_won))
}

// Brings the ice and the logbook into agreement, whenever either may have changed.
pub fn follow_save() {
  saved = save.logbook.play_for(@id)

  // This is another tab's work, or what a crash had taken, and Undo mustn't erase it.
  if not saved.matches(@play) {
    @history.clear()
    put_on_ice(saved)
  }

  // A save can have the answer without the win.
  if @is_solved and (saved.trial is not none or not save.logbook.was_solved(@id)) {
    save_over(saved)
  }
}

pub fn undo_move() {
  var earlier = copy @play
  if @history.undo(edit earlier) { show_and_save(earlier) }
}

pub fn redo_move() {
  var later = copy @play
  if @history.redo(edit later) { show_and_save(later) }
}

pub fn clear() { make_move(Play(Board(@board.rink).turned_to(@board.hour))) }

pub fn toggle_waiting() {
  @is_waiting = not @is_waiting and @is_in_plain_play

  // The pencil can't make a supposition, and its note would call the waiting off.
  if @is_waiting and @tool == :pencil { @tool = :skater }
}

pub fn stop_waiting() { @is_waiting = false }

pub fn end_trial(ending: Ending) {
  if @play.trial is none { return }
  var ended = copy @play
  ended.end_trial(ending)
  make_move(ended)
}

pub fn show_notice(shown: Notice) { @notice = shown }

pub fn dismiss_notice() { @notice = :progress }

pub fn ask_for_hint() {
  if not @is_in_plain_play { return }
  hint = hint_for(@puzzle, @board) else return
  if hint.hours.first() is some(hour) { turn_to(hour) }
  @notice = :hint(hint)
}

pub fn follow_hint() {
  :hint(hint) = @notice else return
  mark_spots(hint.changes) catch refusal { @notice = :refusal(refusal) }
}

pub fn set_running(is_on: Bool) { @is_running = is_on }

pub fn turn(count: Int) {
  @is_running = false
  change_hour(count)
}

// The board turns at once, and the picture catches up.
fn change_hour(count: Int) {
  @play = @play.turned(count)
  motion.push_disk(-F64(count))
}

pub fn turn_to(hour: Hour) { turn(@board.hour.quarters_to(hour)) }

// Moves the disk by part of a turn, and keeps the board at whichever hour is nearest.
pub fn spin(part: F64) {
  motion.push_disk(part)
  while motion.lead.abs() > 0.5 {
    change_hour(if motion.lead > 0.0 { 1 } else { -1 })
  }
}

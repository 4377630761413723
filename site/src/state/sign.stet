// Choosing a sign, by a tap or by a key.
import ../rules/clue { Clue }
import ../rules/rink { Line }
import ../rules/tool { marks_from_sign }
import ./game

// Makes any marks that a sign asks for, and lights up its line. Choosing it again puts it out.
pub fn choose(line: Line) {
  if game.is_solved { return }
  clue = game.puzzle.sign(game.board.hour, line) else return game.show_notice(:smudge)
  changes = marks_from_sign(game.tool, game.known, clue)
  has_marks = not changes.is_empty()
  if goes_out(clue, has_marks) { return game.dismiss_notice() }

  if has_marks {
    game.mark_spots(changes) catch refusal {
      :too_close(spot, collision) = refusal else panic("a sign's spots are open, so none is locked")
      return game.show_notice(:refused_sign(clue, spot, collision))
    }
  }

  // A win is shown in place of the sign that made it.
  if not game.is_solved { game.show_notice(:sign(clue)) }
}

// A lit sign goes out, unless it has marks that it has yet to try, as when the pencil lit it.
fn goes_out(clue: Clue, has_marks: Bool) -> Bool {
  match game.notice {
    :sign(lit) => lit == clue and not has_marks
    :refused_sign(lit, _, _) => lit == clue
    else => false
  }
}

// The canvas on which the puzzle is played.
import browser
import ../draw/layout { Camera }
import ../draw/overlays { draw_refusal }
import ../draw/pen { Pen }
import ../draw/scene { Scene, draw_scene }
import ../rules/sign { read_aloud, signs_at }
import ../state/game
import ../state/motion
import ../state/pointer

pub view Stage() {
  live signs = signs_at(game.puzzle, game.known, game.board.hour)

  <canvas
    id="ice"
    class.dragging={pointer.is_dragging}
    role="img"
    aria-label="The ice at {game.board.hour.name}. {read_aloud(@signs)}"
    on.mount={await animate(element)}
    on.pointerdown={pointer.press(event)}
    on.pointermove={pointer.move(event)}
    on.pointerup={pointer.lift(event)}
    on.pointercancel={pointer.cancel(event)}
    on.contextmenu={event.prevent_default()}
  ></canvas>
}

fn animate(canvas: HTMLCanvasElement) {
  var last_frame = await Window.next_frame()
  loop {
    paint(canvas)
    now = await Window.next_frame()

    // A hidden tab gets no frames, so a long gap counts as a short one.
    advance(min(now - last_frame, 500.0) / 1000.0)
    last_frame = now
  }
}

fn advance(elapsed: F64) {
  motion.advance(elapsed)
  if not pointer.is_dragging { motion.settle_disk(elapsed) }
}

fn paint(canvas: HTMLCanvasElement) {
  box = canvas.get_bounding_client_rect()
  camera = Camera(game.board.rink, box.width, box.height)
  pen = Pen.begin(canvas, camera) else return
  scene = Scene {
    puzzle: game.puzzle,
    board: game.board,
    known: game.known,
    quarters: game.quarters,
    seconds: motion.seconds,
  }

  draw_scene(pen, scene, camera)
  if game.notice is :refusal(spot, collision) { draw_refusal(pen, scene, spot, collision) }
}

// The canvas on which the puzzle is played.
import browser
import ../draw/layout { Camera }
import ../draw/light { Light }
import ../draw/overlays { draw_cursor, draw_hint, draw_refusal }
import ../draw/pen { Pen }
import ../draw/scene { Scene, draw_scene }
import ../draw/shore { draw_backdrop }
import ../rules/sign { read_aloud, signs_at }
import ../rules/wording { spot_report }
import ../state/cursor
import ../state/game
import ../state/keys
import ../state/motion
import ../state/pointer
import ../state/screen

const seconds_an_hour = 3.5

pub view Stage() {
  live signs = signs_at(game.puzzle, game.known, game.board.hour)

  <canvas id="backdrop" aria-hidden="true" on.mount={await keep_backdrop_painted(element)}></canvas>
  <canvas
    id="ice"
    class.dragging={pointer.is_dragging}
    role="application"
    tabindex="0"
    aria-label="The ice at {game.board.hour.name}. {read_aloud(@signs)}"
    on.mount={await animate(element)}
    on.pointerdown={pointer.press(event)}
    on.pointermove={pointer.move(event)}
    on.pointerup={pointer.lift(event)}
    on.pointercancel={pointer.cancel(event)}
    on.touchmove={if not pointer.may_scroll { event.prevent_default() }}
    on.pointerleave={cursor.hide()}
    on.keydown={keys.press_on_ice(event)}
    on.contextmenu={event.prevent_default()}
  ></canvas>
  <p id="cursor" class="sr-only" role="status">
    if cursor.spot is some(spot) { {spot_report(game.play, spot)} }
  </p>
}

fn camera_for(canvas: HTMLCanvasElement) -> Camera {
  box = canvas.get_bounding_client_rect()
  Camera(game.board.rink, box.width, box.height)
}

// The woods are slow to draw, so they have a canvas of their own, which is seldom repainted.
fn keep_backdrop_painted(canvas: HTMLCanvasElement) {
  loop {
    (camera, light) = (camera_for(canvas), Light { quarters: game.quarters })
    ratio = screen.pixel_ratio
    pen = Pen.begin(canvas, camera) else return
    draw_backdrop(pen, game.board.rink, camera, light)
    while camera_for(canvas) == camera
        and screen.pixel_ratio == ratio
        and game.quarters == light.quarters {
      _ = await Window.next_frame()
    }
  }
}

fn animate(canvas: HTMLCanvasElement) {
  var last_frame = await Window.next_frame()
  loop {
    paint(canvas)
    now = await Window.next_frame()

    // A hidden tab gets no frames, so a long gap counts as a short one.
    advance(min(now - last_frame, 500.0) / 1000.0)
    last_frame = now
  }
}

fn advance(elapsed: F64) {
  if game.is_running or not motion.is_reduced() { motion.advance(elapsed) }
  if pointer.is_dragging { return }
  if game.is_running { game.spin(elapsed / seconds_an_hour) } else { motion.settle_disk(elapsed) }
}

fn paint(canvas: HTMLCanvasElement) {
  camera = camera_for(canvas)
  pen = Pen.begin(canvas, camera) else return
  scene = scene_at(game.quarters)

  draw_scene(pen, scene, camera)
  if cursor.spot is some(spot) {
    draw_cursor(pen, scene, spot, scene.light().on(:ink), width: 0.03)
  }

  if game.notice is :hint(hint) { draw_hint(pen, scene, hint) }
  if game.notice is :refusal(:too_close(spot, collision)) | :refused_sign(_, spot, collision) {
    draw_refusal(pen, scene, spot, collision)
  }
}

pub fn scene_at(quarters: F64) -> Scene {
  Scene {
    puzzle: game.puzzle,
    play: game.play,
    known: game.known,
    quarters,
    seconds: motion.seconds,
    lit_clues: game.lit_clues,
    is_solved: game.is_solved,
    is_running: game.is_running,
  }
}

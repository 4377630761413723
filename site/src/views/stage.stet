// The canvas on which the puzzle is played.
import browser
import ../draw/layout { Camera }
import ../draw/pen { Pen }
import ../draw/scene { Scene, draw_scene }
import ../rules/sign { read_aloud, signs_at }
import ../state/game

pub view Stage() {
  live signs = signs_at(game.puzzle, game.known, game.board.hour)

  <canvas
    id="ice"
    role="img"
    aria-label="The ice at {game.board.hour.name}. {read_aloud(@signs)}"
    on.mount={await animate(element)}
  ></canvas>
}

fn animate(canvas: HTMLCanvasElement) {
  loop {
    paint(canvas)
    _ = await Window.next_frame()
  }
}

fn paint(canvas: HTMLCanvasElement) {
  box = canvas.get_bounding_client_rect()
  camera = Camera(game.board.rink, box.width, box.height)
  pen = Pen.begin(canvas, camera) else return
  scene = Scene {
    puzzle: game.puzzle,
    board: game.board,
    known: game.known,
    quarters: F64(Int(game.board.hour)),
  }

  draw_scene(pen, scene, camera)
}

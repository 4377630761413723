// Draws the whole picture, from back to front.
import math { pi }
import ../rules/clue { Clue }
import ../rules/grid { Spot }
import ../rules/knowledge { Knowledge }
import ../rules/puzzle { Puzzle }
import ../rules/sign { signs_at }
import ../rules/trial { Play }
import ./festival { draw_fireworks, draw_lanterns }
import ./ice { draw_disk, draw_lake }
import ./layout { Camera, Point, sign_point, spot_point }
import ./light { Light }
import ./marks { draw_spot, draw_trial_spot }
import ./overlays { draw_bands }
import ./pen { Pen }
import ./shore { draw_weather }
import ./signs { draw_sign }
import ./skater { draw_skater }

// `quarters` is how far the disk is drawn past dawn, which isn't whole while it's moving.
pub data Scene {
  puzzle: Puzzle,
  play: Play,
  known: Knowledge,
  quarters: F64,
  seconds: F64,
  lit_clues: List<Clue>,
  is_solved: Bool,
  is_running: Bool,
}

pub fn Scene.light(self) -> Light { Light { quarters: @quarters } }

pub fn Scene.point_of(self, spot: Spot) -> Point { spot_point(@play.board.rink, spot, @quarters) }

pub fn draw_scene(pen: Pen, scene: Scene, camera: Camera) {
  rink = scene.play.board.rink
  light = scene.light()

  // No snow falls in front of the ice, where a flake could be taken for a mark.
  draw_weather(pen, rink, camera, light, scene.seconds)
  draw_lake(pen, rink, light)
  draw_disk(pen, rink, light)
  draw_signs(pen, scene, light)
  draw_bands(pen, scene)
  if scene.is_solved { draw_lanterns(pen, scene) } else { draw_spots(pen, scene, light) }
  draw_skaters(pen, scene, light)
  if scene.is_running { draw_fireworks(pen, scene) }
}

fn draw_spots(pen: Pen, scene: Scene, light: Light) {
  for spot in scene.play.board.rink.spots() {
    mark = scene.play.board.marks.at(spot)
    pen.at(scene.point_of(spot), () => match scene.play.footing_of(spot) {
      none | some(:firm) => draw_spot(pen, mark, scene.known.at(spot), light)
      some(footing) => draw_trial_spot(pen, mark, footing == :supposed)
    })
  }
}

fn draw_skaters(pen: Pen, scene: Scene, light: Light) {
  for spot in scene.play.board.skaters().sorted_by(it => scene.point_of(it).y) {
    pen.at(
      scene.point_of(spot),
      () => draw_skater(pen, spot, light, scene.seconds, is_leaping: scene.is_running),
    )
  }
}

fn draw_signs(pen: Pen, scene: Scene, light: Light) {
  hour = light.nearest_hour()
  facing = (scene.quarters * pi).cos().abs()
  for sign in signs_at(scene.puzzle, scene.known, hour) {
    pen.at(
      sign_point(scene.play.board.rink, sign.line),
      () => draw_sign(pen, sign, hour, light, facing),
    )
  }
}

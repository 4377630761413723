// The four hours side by side. Pressing one turns the disk to it.
import browser
import ../draw/chart { chart_camera, draw_chart }
import ../draw/light { hour_color }
import ../draw/overlays { draw_cursor }
import ../draw/pen { Pen }
import ../rules/hour { Hour }
import ../rules/sign { read_aloud, signs_at }
import ../state/cursor
import ../state/game
import ../state/screen
import ./stage { scene_at }

pub view Hours() {
  <div class="hours">
    for hour in Hour.all { <HourCard hour={hour}/> }
  </div>
}

view HourCard(hour: Hour) {
  live signs = signs_at(game.puzzle, game.known, hour).filter(sign => sign.count is not none)
  live met = @signs.count(sign => sign.standing == :met)
  live broken = @signs.count(sign => sign.standing == :broken)

  <button
    class="plain hour"
    style.--hour={hour_color(hour)}
    aria-label={hour.title}
    aria-description={read_aloud(@signs)}
    aria-pressed={game.board.hour == hour}
    on.click={game.turn_to(hour)}
  >
    <strong>{hour.title}</strong>
    <small class.broken={@broken > 0}>
      if @broken > 0 { "{@broken} broken" } else { "{@met} of {@signs.size} met" }
    </small>
    <Chart hour={hour}/>
  </button>
}

view Chart(hour: Hour) {
  var canvas: HTMLCanvasElement? = none
  var width = 0.0

  fn watch_size(element: HTMLCanvasElement) {
    @canvas = element
    ResizeObserver(_ => @width = element.get_bounding_client_rect().width).observe(element)
  }

  task paint {
    restart on @width, screen.pixel_ratio, game.puzzle, game.play, game.notice, cursor.spot

    element = @canvas else return
    camera = chart_camera(game.board.rink, @width)
    pen = Pen.begin(element, camera) else return
    scene = scene_at(F64(Int(hour)))
    draw_chart(pen, scene, camera)
    if cursor.spot is some(spot) { draw_cursor(pen, scene, spot, "white") }
  }

  <canvas class="chart-{hour.name}" aria-hidden="true" on.mount={watch_size(element)}></canvas>
}

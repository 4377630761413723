// The controls under the ice.
import icons { Icon }
import ../draw/light { hour_color }
import ../rules/tool { Tool }
import ../state/game

pub view Toolbar() {
  <div class="toolbar">
    <div class="segmented tools" role="group" aria-label="What a tap does">
      for tool in Tool.all {
        <button aria-pressed={game.tool == tool} on.click={game.pick_up(tool)}>
          match tool {
            :skater => <Icon name={icons.person_standing}/>
            :cross => <Icon name={icons.x}/>
            :pencil => <Icon name={icons.pencil}/>
          }
          {tool.title}
        </button>
      }
    </div>
    <div class="turning">
      <button aria-label="Turn back" on.click={game.turn(-1)}>
        <Icon name={icons.rotate_ccw}/>
      </button>
      <strong style.color={hour_color(game.board.hour)}>{game.board.hour.title}</strong>
      <button on.click={game.turn(1)}><Icon name={icons.rotate_cw}/>"Turn"</button>
    </div>
    <div class="actions">
      <button on.click={game.ask_for_hint()}><Icon name={icons.lightbulb}/>"Hint"</button>
    </div>
  </div>
}

// The controls under the ice.
import icons { Icon }
import ../draw/light { hour_color }
import ../rules/tool { Tool }
import ../state/game
import ./buttons { IconButton }

pub view Toolbar() {
  <div class="toolbar">
    <div class="segmented tools" role="group" aria-label="What a tap does">
      for tool in Tool.all {
        <button aria-pressed={game.tool == tool} on.click={game.pick_up(tool)}>
          match tool {
            :skater => <Icon name={icons.person_standing}/>
            :cross => <Icon name={icons.x}/>
            :pencil => <Icon name={icons.pencil}/>
          }
          {tool.title}
        </button>
      }
    </div>
    <button
      class="suppose"
      aria-pressed={game.is_waiting}
      disabled={not game.is_in_plain_play}
      on.click={game.toggle_waiting()}
    >
      <Icon name={icons.split}/>"Suppose"
    </button>
    <div class="turning">
      <IconButton label="Turn back" on.click={game.turn(-1)}>
        <Icon name={icons.rotate_ccw}/>
      </IconButton>
      <strong style.color={hour_color(game.board.hour)}>{game.board.hour.title}</strong>
      <button on.click={game.turn(1)}><Icon name={icons.rotate_cw}/>"Turn"</button>
    </div>
    <div class="actions">
      <IconButton label="Undo" disabled={not game.history.can_undo()} on.click={game.undo_move()}>
        <Icon name={icons.undo_2}/>
      </IconButton>
      <IconButton label="Redo" disabled={not game.history.can_redo()} on.click={game.redo_move()}>
        <Icon name={icons.redo_2}/>
      </IconButton>
      <IconButton label="Clear the ice" disabled={game.board.is_blank()} on.click={game.clear()}>
        <Icon name={icons.eraser}/>
      </IconButton>
      <button disabled={not game.is_in_plain_play} on.click={game.ask_for_hint()}>
        <Icon name={icons.lightbulb}/>"Hint"
      </button>
    </div>
  </div>
}

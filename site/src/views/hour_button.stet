import ../draw/light { hour_color }
import ../rules/hour { Hour }
import ../state/game

// Turns the disk to an hour that a message has mentioned.
pub view HourButton(hour: Hour) {
  <button
    class="small hour-button"
    style.--hour={hour_color(hour)}
    aria-pressed={game.board.hour == hour}
    on.click={game.turn_to(hour)}
  >
    "See {hour.name}"
  </button>
}

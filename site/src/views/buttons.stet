// Buttons that are used in more than one place.
import ../draw/light { hour_color }
import ../rules/hour { Hour }
import ../state/game

// Turns the disk to an hour that a message has mentioned.
pub view HourButton(hour: Hour) {
  <button
    class="hour-button"
    style.--hour={hour_color(hour)}
    aria-pressed={game.board.hour == hour}
    on.click={game.turn_to(hour)}
  >
    "See {hour.name}"
  </button>
}

pub view IconButton(label: Str, children: view(), ...button) {
  <button class="icon" aria-label={label} data-tip={label} ...>children()</button>
}

// What the page says of a trial. It stays above any other message, so its endings are always there.
import ../rules/grid { Spot }
import ../rules/sign { first_broken_sign }
import ../rules/trial { Ending }
import ../rules/wording { capitalized, line_name, mark_name }
import ../state/game
import ./buttons { HourButton }

pub view Supposing() {
  if game.play.trial is some(trial) {
    <Trial supposed={trial.spot}/>
  } else if game.is_waiting {
    <div class="trial">
      <h3>"Suppose what?"</h3>
      <p>"Put a skater or a cross on an open spot to start a trial."</p>
    </div>
  }
}

view Trial(supposed: Spot) {
  <div class="trial">
    <h3>"Supposing a {mark_name(game.board, supposed)}"</h3>
    if first_broken_sign(game.puzzle, game.known) is some((hour, line)) {
      <p class="broken">"{capitalized(line_name(line))} at {hour.name} is broken."</p>
      <HourButton hour={hour}/>
    } else {
      <p>"No sign is broken so far."</p>
    }
    <div class="choices endings" role="group" aria-label="End the trial">
      for ending in Ending.all {
        <button on.click={game.end_trial(ending)}>{ending.title}</button>
      }
    </div>
  </div>
}

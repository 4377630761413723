// The panel that says how things stand.
import ../rules/board { Collision }
import ../rules/clue { Clue }
import ../rules/grid { Spot }
import ../rules/hint { Hint }
import ../rules/puzzle_id { PuzzleNumber }
import ../rules/rink { Rink }
import ../rules/wording { capitalized, clue_name, mark_name, place_name }
import ../state/game
import ./buttons { HourButton }
import ./trial { Supposing }

pub view Message() {
  <section class="message" aria-live="polite">
    <Supposing/>
    match game.notice {
      :progress if game.is_solved => <Triumph/>
      :progress => <Progress/>
      :sign(clue) => <SignReport clue={clue}/>
      :smudge => <Smudge/>
      :hint(hint) => <Advice hint={hint}/>
      :refusal(:locked(spot)) => <Lock spot={spot}/>
      :refusal(:too_close(spot, collision)) => <TooClose spot={spot} collision={collision}/>
      :refused_sign(clue, spot, collision) => <TooClose
        spot={spot}
        collision={collision}
        sign={clue}
      />
    }
  </section>
}

view Progress() {
  live seated = game.board.skaters().size
  live wanted = game.puzzle.skater_count()

  <h2>"{@seated} of {@wanted} skaters seated"</h2>
  if @seated > @wanted {
    <p>"That's too many skaters. Some of them will have to go home."</p>
  } else if @seated == @wanted {
    <p>"Everyone is on the ice, but not every sign agrees. Look at all four hours."</p>
  } else if game.play.trial is none and not game.is_waiting {
    <Basics is_first={@seated == 0}/>
  }
}

view Basics(is_first: Bool) {
  <p>
    "Each sign counts the skaters in its row or column. One seating has to fit all four hours,"
    " and nobody may ever stand directly beside anyone else."
  </p>
  if is_first {
    <p>
      <strong>"Tap a spot"</strong>
      " to seat a skater. "
      <strong>"Drag the disk"</strong>
      " to turn it and read the next hour's signs."
    </p>
  }
}

view Triumph() {
  live rink = game.board.rink

  <h2>"Solved! Light the lanterns"</h2>
  <p>
    "All {game.puzzle.skater_count()} skaters fit every sign, from dawn to midnight."
    " You've solved {game.solved_count.with_noun("puzzle", "puzzles")} on the {@rink.name}."
  </p>
  <div class="choices">
    if PuzzleNumber.of(game.number + 1) is not none {
      <button class="primary" on.click={game.leaf(1)}>"Play another"</button>
    }
    if Rink.all.get(Int(@rink) + 1) is some(larger) {
      <button on.click={game.go_to_rink(larger)}>"Try the {larger.name}"</button>
    }
    <button on.click={game.set_running(not game.is_running)}>
      if game.is_running { "Stop the disk" } else { "Start the disk" }
    </button>
  </div>
}

// If a sign asked for both skaters, neither of them is on the ice.
view TooClose(spot: Spot, collision: Collision, sign: Clue? = none) {
  live here = place_name(game.board.rink.place_of(spot, collision.hour))
  live there = place_name(game.board.rink.place_of(collision.other, collision.hour))

  <h2>"Too close"</h2>
  <p>
    if sign is some(clue) {
      "{capitalized(clue_name(clue))} seats nobody, since two of its skaters would meet at"
      " {collision.hour.name}, on {@there} and {@here}."
    } else {
      "At {collision.hour.name}, that skater would be on {@here}, right beside the one on {@there}."
    }
  </p>
  <div class="choices"><HourButton hour={collision.hour}/></div>
}

view Lock(spot: Spot) {
  <h2>"Locked"</h2>
  <p>
    "The {mark_name(game.board, spot)} is "
    if game.play.footing_of(spot) == :supposed { "the supposition" } else { "a firm mark" }
    ", so it's locked until the trial ends."
  </p>
}

view Advice(hint: Hint) {
  live is_mistake = hint.changes is [(_, :blank)]

  <h2>
    if @is_mistake { "Something's amiss" } else { "A hint" }
  </h2>
  <p>{hint.text}</p>
  <div class="choices">
    for hour in hint.hours { <HourButton hour={hour}/> }
    <button class="primary" on.click={game.follow_hint()}>
      if @is_mistake { "Take it off" } else { "Mark it" }
    </button>
  </div>
}

view SignReport(clue: Clue) {
  live need = game.known.need_of(clue)
  live open = game.known.open_in(clue).size
  live room = @open.with_noun("open spot", "open spots")

  <h2>{capitalized(clue_name(clue))}</h2>
  <p>
    "The sign counts {clue.count.with_noun("skater", "skaters")}. "
    if @need > 0 {
      "That leaves {@need} to seat, on {@room}."
    } else if @need < 0 {
      "You've seated {-@need} too many."
    } else if @open > 0 {
      "That's met, but its line still has {@room}."
    } else {
      "That's met, so no spot in its line is left open."
    }
  </p>
  <p>"Turn the disk to see where its spots go at other hours."</p>
}

view Smudge() {
  <h2>"Smudged out"</h2>
  <p>"That count could have been anything, even 0. Other signs can be read at other hours."</p>
}

// The title, and the choice of puzzle.
import icons { Icon }
import ../rules/puzzle_id { PuzzleNumber }
import ../rules/rink { Rink }
import ../state/game
import ./buttons { IconButton }
import ./help { Help }
import ./number { Number }

pub view Masthead() {
  <header class="masthead">
    <h1>"The Ice Carousel"</h1>
    <div class="segmented rinks" role="group" aria-label="Rink">
      for rink in Rink.all {
        <button aria-pressed={game.board.rink == rink} on.click={game.go_to_rink(rink)}>
          "{rink.title} " <small>"{rink.side}×{rink.side}"</small>
        </button>
      }
    </div>
    <div class="numbers">
      <Leaf label="Previous puzzle" step={-1}><Icon name={icons.chevron_left}/></Leaf>
      <Number/>
      <Leaf label="Next puzzle" step={1}><Icon name={icons.chevron_right}/></Leaf>
    </div>
    <div class="extras"><Help/></div>
  </header>
}

view Leaf(label: Str, step: Int, children: view()) {
  <IconButton
    label={label}
    disabled={PuzzleNumber.of(game.number + step) is none}
    on.click={game.leaf(step)}
  >
    children()
  </IconButton>
}

// The rules and the controls, behind a button.
import icons { Icon }
import widgets/dialog
import widgets/shortcuts
import ../state/keys
import ./buttons { IconButton }

pub view Help() {
  var is_open = false

  <IconButton label="How to play" on.click={@is_open = true}>
    <Icon name={icons.circle_question_mark}/>
  </IconButton>
  if @is_open {
    <dialog.Dialog class="help" aria-label="The rules" on.close={@is_open = false}>
      <h2 tabindex="-1" autofocus>"How to play"</h2>
      <Rules/>
      <Controls/>
      <Trials/>
      <h3>"Keys"</h3>
      <shortcuts.Sheet commands={keys.listed}/>
      <button class="primary" on.click={@is_open = false}>"Back to the ice"</button>
    </dialog.Dialog>
  }
}

view Rules() {
  <p>
    "A circle has been cut in the lake, and it goes round once a day. Some skaters ride on it, and"
    " the rest stand on the fixed ice. Work out where they all are."
  </p>
  <ul>
    <li>
      <strong>"Each sign counts the skaters in its row or column"</strong>
      " at one hour. A smudged sign could have said anything."
    </li>
    <li>
      <strong>"One seating has to fit all four hours."</strong>
      " There's just one that does, and no single hour gives it away."
    </li>
    <li>
      <strong>"Skaters never share a side,"</strong>
      " even as the disk carries them past. Corners may touch. A spot that a skater rules out"
      " shrinks to a dot."
    </li>
  </ul>
}

view Controls() {
  <h3>"Controls"</h3>
  <ul>
    <li>"Tap a spot to mark it, or right-click to cross it out. Drag the disk to turn it."</li>
    <li>"The pencil notes a possible skater, and then a possible cross. Notes never count."</li>
    <li>
      "Tap a sign to light up its line. With Skater or Cross in hand, a met sign also crosses out"
      " the rest of its line, and a sign that needs as many more skaters as it has open spots seats"
      " them all, unless two would meet. With the pencil in hand, it marks nothing."
    </li>
    <li>"A red sign has too many skaters, or too little room left."</li>
    <li>
      "In the charts, a dimmed sign is met and has no open spot left, so it has nothing more to tell."
    </li>
    <li>"To go to another puzzle, tap this one's number and type a new one."</li>
    <li>"The arrow keys move over the ice, and Space marks a spot."</li>
  </ul>
}

view Trials() {
  <h3>"When counting runs out"</h3>
  <p>
    "Press " <strong>"Suppose"</strong>
    ", and put a skater or a cross on an open spot. That's the supposition, and it stands on a star."
    " The trial marks that follow stand on diamonds. Until the trial ends, the supposition and your"
    " earlier, firm marks are locked, and hints are off."
  </p>
  <ul>
    <li><strong>"Keep"</strong> " makes the trial marks firm. So does a win."</li>
    <li>
      <strong>"Go back"</strong> " restores every mark and note to just before the supposition."
    </li>
    <li>
      <strong>"Rule it out"</strong>
      " goes back, and puts the opposite mark on the supposed spot: a cross for a skater, or a skater"
      " for a cross. Use it when the supposition has forced a sign to break."
    </li>
  </ul>
}

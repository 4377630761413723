// The open puzzle's number, which can be typed over to go to another.
import browser
import ../rules/puzzle_id { parse_number }
import ../state/game

pub view Number() {
  var is_typing = false

  fn finish() {
    @is_typing = false
    Window.focus("number")
  }

  <div class="puzzle-number">
    if @is_typing {
      <NumberForm on.finish={finish()} on.leave={@is_typing = false}/>
    } else {
      <button id="number" aria-description="Go to a number" on.click={@is_typing = true}>
        "No. {game.number}"
      </button>
    }
  </div>
}

view NumberForm(on.finish, on.leave) {
  var typed = ""
  var is_refused = false

  fn confirm() {
    number = parse_number(@typed) else {
      @is_refused = true
      return Window.focus("typed-number")
    }

    game.go_to_number(number)
    on.finish()
  }

  // No key gets past the form to the page's shortcuts, even from one of its buttons.
  fn press(event: KeyEvent) {
    event.stop_propagation()
    if event.key == "Escape" { on.finish() }
  }

  // Losing the focus isn't enough, since that happens when a phone's keyboard is put away.
  fn watch_for_leaving(form: HTMLElement) {
    document.on_pointerdown(it => if not form.contains(it.target?.as<Node>()) { on.leave() })
    document.on("focusin", it => if not form.contains(it.target?.as<Node>()) { on.leave() })
  }

  // The form can take the focus, so that it still hears the keys after a press on its words.
  <form
    tabindex="-1"
    on.mount={watch_for_leaving(element)}
    on.submit={confirm()}
    on.keydown={press(event)}
  >
    <input
      id="typed-number"
      aria-label="Puzzle number"
      aria-invalid={@is_refused}
      inputmode="numeric"
      enterkeyhint="go"
      autocomplete="off"
      placeholder="No. {game.number}"
      autofocus
      value={edit @typed}
      on.input={@is_refused = false}
    />
    <div class="panel">
      if @is_refused {
        <p role="alert">
          "That isn't a number from 1 to 9999, so this is still No. {game.number}."
        </p>
      }
      // A phone's number pad may have no Enter, and has no Escape.
      <button class="primary">"Go"</button>
      <button type="button" on.click={on.finish()}>"Cancel"</button>
    </div>
  </form>
}

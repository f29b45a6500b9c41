// The texts that Clear, an example or a link has replaced, which the player can bring back.
import ./examples { Example }
import ./notepad { Notepad }

pub view EarlierTexts(edit notepad: Notepad) {
  // An example already has a button of its own.
  live texts = @notepad.earlier.filter(text => Example.all.all(example => example.record != text))

  // Each of these buttons goes when it's pressed, so the field takes the focus.
  fn bring_back(text: Str) {
    @notepad.replace(text)
    Window.focus("record")
  }

  fn forget() {
    @notepad.forget_earlier()
    Window.focus("record")
  }

  if not @texts.is_empty() {
    <div class="row earlier">
      <span class="muted">"Or bring back:"</span>
      for text in @texts {
        <button
          type="button"
          class="link"
          aria-label="Bring back {text}"
          on.click={bring_back(text)}
        >
          <span class="excerpt">{text}</span>
        </button>
      }
      <button type="button" class="ghost" on.click={forget()}>"Forget these"</button>
    </div>
  }
}

// The first screen, where the player types a record.
import icons { Icon }
import ./notation { Fault, Mistake, max_results, read_record, write_record }
import ./notepad { Notepad }
import ./quote { text_of }
import ./record { Outcome, has_draws, mix_of }
import ./toaster { Toaster }

table Example | label: Str          | record: Str {
  night       | "A rough night"     | "WLWWLWLLLLLWWLWLLWWL"
  ranked      | "A month of ranked" | "WWLWLLWWWLWLWWLLLLLLLWLWWWLWLLWWLWWWWLLWLWLLLWWLWLWWLLWWWLWL"
  hexed       | "Surely a hex"      | "WWLWWWLWWLWWLLLLLLLLLLWWWLWWLWWW"
  football    | "A football season" | "WWDWLWWDWLWWLDLLDDLDLDWWLWDWWLWWDWLWWW"
}

// What the text in the field comes to. While there's a mistake in it, the record is empty.
data Draft { record: List<Outcome> = [], mistake: Mistake? = none }

fn read_draft(text: Str) -> Draft {
  record = read_record(text) catch mistake { return Draft { mistake } }
  Draft { record }
}

// What's wrong, and what to write instead.
fn advice(fault: Fault) -> Text {
  match fault {
    :unreadable => "Can't read the marked part. Write W for a win, D for a draw and L for a loss."
    :heading => "The first line looks like a heading. Delete it, or put its results one to a line if they're games."
    :stray_dash => "A dash is out of place. Write D for a draw, and give a line either no dashes, or just one between each two results."
    :missing_dash => "Two results have no dash between them, though others on their line do. Write D for a draw, and put one dash between each two results, or none at all."
    :empty_cell => "There's an empty cell. Put its result in it, and write D for a draw."
    :mixed_words => "The words good and bad count as results, so they can't be mixed with other ways of writing one. Write W for a win, D for a draw and L for a loss."
    :too_many(count) => "That's {count.with_commas()} results, and a table only holds {max_results}. Stop before the marked one."
  }
}

// `settings` draws the settings' controls, given whether the record has draws.
pub view Entry(
  edit notepad: Notepad,
  is_threshold_refused: Bool,
  settings: view(Bool),
  on.drop_toast: List<Outcome>,
) {
  live draft = read_draft(@notepad.text)
  live is_empty = @draft.record.is_empty()
  live can_drop = not @is_empty and not is_threshold_refused
  live can_add = @draft.mistake is none and @draft.record.size < max_results

  fn add(outcome: Outcome) { @notepad.amend(write_record(@draft.record) + outcome.letter) }

  fn remove_last() {
    @notepad.amend(write_record(@draft.record[..@draft.record.size - 1]))
  }

  fn submit() {
    if @can_drop { on.drop_toast(@draft.record) }
  }

  <div class="entry">
    <form on.submit={submit()}>
      <hgroup>
        <h2>"So you think you're cursed."</h2>
        <p>
          "Wins land butter side up, losses butter side down, and draws on their edge. Find out how your worst streak compares with every other order that the same results could have fallen in."
        </p>
      </hgroup>
      <label>
        "Your wins, draws and losses, in order"
        <textarea
          id="record"
          value={@notepad.text}
          placeholder="W L L W L L L …"
          spellcheck="false"
          autocapitalize="characters"
          autocomplete="off"
          aria-describedby="advice"
          aria-invalid={@draft.mistake is not none}
          on.input={@notepad.amend(value)}
          on.keydown.enter.prevent={submit()}
        ></textarea>
      </label>
      <p id="advice" role="status" class.danger={@draft.mistake is not none}>
        if @draft.mistake is some(mistake) {
          <Refusal mistake={mistake}/>
        } else {
          "Type W, D and L, or words like “won”, “drew” and “lost”, for up to {max_results} results."
        }
      </p>
      <div class="row">
        <button type="button" class="add-win" disabled={not @can_add} on.click={add(:win)}>
          "+ Win"
        </button>
        <button type="button" class="add-draw" disabled={not @can_add} on.click={add(:draw)}>
          "+ Draw"
        </button>
        <button type="button" class="add-loss" disabled={not @can_add} on.click={add(:loss)}>
          "+ Loss"
        </button>
        <button
          type="button"
          class="ghost icon"
          aria-label="Remove the last result"
          disabled={@is_empty}
          on.click={remove_last()}
        >
          <Icon name={icons.delete}/>
        </button>
        <button
          type="button"
          class="ghost"
          disabled={@notepad.text.is_empty()}
          on.click={@notepad.replace("")}
        >
          "Clear"
        </button>
      </div>
      settings(has_draws(@draft.record))
      <button class="primary" disabled={not @can_drop}>"Drop the toast"</button>
      <div class="row examples">
        <span class="muted">"Or borrow a record:"</span>
        for example in Example.all {
          <button type="button" class="link" on.click={@notepad.replace(example.record)}>
            {example.label}
          </button>
        }
      </div>
      <EarlierTexts notepad={edit @notepad}/>
    </form>
    <Toaster mix={mix_of(@draft.record)}/>
  </div>
}

view Refusal(mistake: Mistake) {
  quote = mistake.quote
  line = if quote.line == 1 { "" } else { "line {quote.line}, " }

  "{advice(mistake.fault)} See {line}character {quote.character}: "
  <span class="quote">
    "“"
    <samp>{shown(quote.before)} <mark>{shown(quote.marked)}</mark> {shown(quote.after)}</samp>
    "”"
  </span>
}

fn shown(chars: [Char]) -> Text { text_of(chars).replace("\t", "⇥") }

view EarlierTexts(edit notepad: Notepad) {
  // An example already has a button of its own.
  live texts = @notepad.earlier.filter(text => Example.all.all(example => example.record != text))

  // Each of these buttons goes when it's pressed, so the field takes the focus.
  fn bring_back(text: Str) {
    @notepad.replace(text)
    Window.focus("record")
  }

  fn forget() {
    @notepad.forget_earlier()
    Window.focus("record")
  }

  if not @texts.is_empty() {
    <div class="row earlier">
      <span class="muted">"Or bring back:"</span>
      for text in @texts {
        <button
          type="button"
          class="link"
          aria-label="Bring back {text}"
          on.click={bring_back(text)}
        >
          <span class="excerpt">{text}</span>
        </button>
      }
      <button type="button" class="ghost" on.click={forget()}>"Forget these"</button>
    </div>
  }
}

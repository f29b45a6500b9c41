// The first screen, where the player types a record.
import icons { Icon }
import ./checks { max_results }
import ./earlier_texts { EarlierTexts }
import ./examples { Examples }
import ./mistake { Mistake }
import ./notation { read_record, write_record }
import ./notepad { Notepad }
import ./record { Outcome, has_draws, mix_of }
import ./refusal { Refusal }
import ./toaster { Toaster }

// What the text in the field comes to. While there's a mistake in it, the record is empty.
data Draft { record: List<Outcome> = [], mistake: Mistake? = none }

fn read_draft(text: Str) -> Draft {
  record = read_record(text) catch mistake { return Draft { mistake } }
  Draft { record }
}

// `settings` draws the settings' controls, given whether the record has draws.
pub view Entry(
  edit notepad: Notepad,
  is_threshold_refused: Bool,
  settings: view(Bool),
  on.drop_toast: List<Outcome>,
) {
  live draft = read_draft(@notepad.text)
  live is_empty = @draft.record.is_empty()
  live can_drop = not @is_empty and not is_threshold_refused
  live can_add = @draft.mistake is none and @draft.record.size < max_results

  fn add(outcome: Outcome) { @notepad.amend(write_record(@draft.record) + outcome.letter) }

  fn remove_last() {
    @notepad.amend(write_record(@draft.record[..@draft.record.size - 1]))
  }

  fn submit() {
    if @can_drop { on.drop_toast(@draft.record) }
  }

  <div class="entry">
    <form on.submit={submit()}>
      <hgroup>
        <h2>"So you think you're cursed."</h2>
        <p>
          "Wins land butter side up, losses butter side down, and draws on their edge. Find out how your worst streak compares with every other order that the same results could have fallen in."
        </p>
      </hgroup>
      <label>
        "Your wins, draws and losses, in order"
        <textarea
          id="record"
          value={@notepad.text}
          placeholder="W L L W L L L …"
          spellcheck="false"
          autocapitalize="characters"
          autocomplete="off"
          aria-describedby="advice"
          aria-invalid={@draft.mistake is not none}
          on.input={@notepad.amend(value)}
          on.keydown.enter.prevent={submit()}
        ></textarea>
      </label>
      <p id="advice" role="status" class.danger={@draft.mistake is not none}>
        if @draft.mistake is some(mistake) {
          <Refusal mistake={mistake}/>
        } else {
          "Type W, D and L, or words like “won”, “drew” and “lost”, for up to {max_results} results."
        }
      </p>
      <div class="row">
        <button type="button" class="add-win" disabled={not @can_add} on.click={add(:win)}>
          "+ Win"
        </button>
        <button type="button" class="add-draw" disabled={not @can_add} on.click={add(:draw)}>
          "+ Draw"
        </button>
        <button type="button" class="add-loss" disabled={not @can_add} on.click={add(:loss)}>
          "+ Loss"
        </button>
        <button
          type="button"
          class="ghost icon"
          aria-label="Remove the last result"
          disabled={@is_empty}
          on.click={remove_last()}
        >
          <Icon name={icons.delete}/>
        </button>
        <button
          type="button"
          class="ghost"
          disabled={@notepad.text.is_empty()}
          on.click={@notepad.replace("")}
        >
          "Clear"
        </button>
      </div>
      settings(has_draws(@draft.record))
      <button class="primary" disabled={not @can_drop}>"Drop the toast"</button>
      <Examples on.borrow={@notepad.replace(value)}/>
      <EarlierTexts notepad={edit @notepad}/>
    </form>
    <Toaster mix={mix_of(@draft.record)}/>
  </div>
}

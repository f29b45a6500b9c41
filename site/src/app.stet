import icons { Icon }
import ./entry { Entry }
import ./findings { Findings }
import ./lineup { Seat }
import ./odds { Threshold }
import ./prompt { Prompt }
import ./room { Room }
import ./toast
import ./trial { Trial }

var text = ""
var threshold = Threshold.usual

// There's no trial while the record is being typed.
var trial: Trial? = none

fn new_seed() -> Int { Random.below(1_000_000_000) }

fn edit_record() {
  @trial = none
  Window.focus("record")
}

fn guess(picked: Seat?) {
  if edit @trial is some(trial) { trial.guess(picked) }
}

fn sweep() {
  if edit @trial is some(trial) { trial.sweep() }
}

fn shuffle_again() {
  if edit @trial is some(trial) { trial.shuffle_again(new_seed()) }
}

view Page() {
  <main>
    <toast.Definitions/>
    <div class="masthead">
      <svg viewBox="-12 -12 24 24" aria-hidden="true"><toast.Slice outcome={:win}/></svg>
      <h1>"The Unlucky Toast Test"</h1>
      if @trial is not none {
        <button class="ghost" on.click={edit_record()}>
          <Icon name={icons.pencil}/>"Edit record"
        </button>
      }
    </div>
    if @trial is some(trial) {
      <Prompt
        trial={trial}
        threshold={@threshold}
        on.give_up={guess(none)}
        on.sweep={sweep()}
        on.shuffle={shuffle_again()}
      />
      <Room trial={trial} on.pick={guess(value)}/>
      if trial.stage == :swept { <Findings trial={trial} threshold={edit @threshold}/> }
    } else {
      <Entry
        text={edit @text}
        threshold={edit @threshold}
        on.drop_toast={@trial = Trial(value, new_seed())}
      />
    }
  </main>
}

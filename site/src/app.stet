// The page's state, and how its screens fit together.
import icons { Icon }
import json { Json }
import router
import storage
import widgets/toasts
import ./entry { Entry }
import ./findings { Findings }
import ./lineup { Lineup, Seat }
import ./link { choice_after_link, read_link }
import ./notation { read_record }
import ./notepad { Notepad }
import ./picker { Picker }
import ./prompt { Prompt }
import ./record { DrawRule, has_draws }
import ./room { Room }
import ./sharing { CopyLink }
import ./threshold { Preset, Threshold, read_threshold }
import ./toast
import ./trial { Stage, Trial }
import ./visits { discard_kept_visits }

data Saved {
  text: Text = "",
  earlier: List<Text> = [],
  threshold: Preset = :usual,
  // If there's one of these, it's in use, and `threshold` isn't.
  typed_threshold: Threshold? = none,
  draw_rule: DrawRule = :ends,
}

Saved is Json

// Each tab has its own, so a friend's link in a new tab doesn't replace what the player typed.
live saved = storage.slot("entry", Saved {}, area: :tab, on.outside_change: catch_up())

var notepad = Notepad(@saved.value.text, @saved.value.earlier)
var picker = Picker(@saved.value.threshold, typed: @saved.value.typed_threshold)
live threshold = @picker.threshold
var draw_rule = @saved.value.draw_rule

// There's no trial while the record is being typed.
var trial: Trial? = none

// New tables come from the page's controls or from a link, and never from some other task, such as
// one that follows the threshold.
claim never uses Lineup.new except [Page, open_shared_record]

task save {
  restart on @notepad, @picker, @draw_rule

  latest = Saved {
    text: @notepad.text,
    earlier: @notepad.earlier,
    threshold: @picker.preset else :usual,
    typed_threshold: if @picker.preset is none { @threshold } else { none },
    draw_rule: @draw_rule,
  }

  is_change = latest != @saved.value
  @saved.set(latest)
  if is_change and not @saved.has_failed { discard_kept_visits() }
}

// Another visit in this tab has saved something, so this one starts over from that.
fn catch_up() {
  @notepad = Notepad(@saved.value.text, @saved.value.earlier)
  @picker = Picker(@saved.value.threshold, typed: @saved.value.typed_threshold)
  @draw_rule = @saved.value.draw_rule
  @trial = none
}

task open_shared_record {
  restart on router.fragment()

  if router.fragment().is_empty() { return }
  @notepad.replace(read_link(router.fragment()).record_text)
  @draw_rule = choice_after_link(router.fragment(), @draw_rule)

  // If the link is damaged, the entry screen says what's wrong with it.
  record = read_record(@notepad.text) catch _ { [] }
  @trial = if record.is_empty() { none } else { Trial(record, @draw_rule, new_seed()) }

  // Left in the address bar, the record would give the answer away.
  router.replace("/")
}

fn new_seed() -> Int { Random.below(1_000_000_000) }

fn edit_record() {
  @trial = none
  Window.focus("record")
}

fn guess(picked: Seat?) {
  claim @trial?.lineup == old @trial?.lineup
  claim if old @trial?.stage == Stage.guessing { @trial?.stage == Stage.revealed(picked) }

  if edit @trial is some(trial) { trial.guess(picked) }
}

fn sweep() {
  claim @trial?.lineup == old @trial?.lineup
  claim if @trial is some(trial) { trial.stage == :swept }

  if edit @trial is some(trial) { trial.sweep() }
}

fn pick_threshold(choice: Preset?) {
  claim @picker.preset == choice and identical(@trial, old @trial)

  @picker.pick(choice)
}

fn enter_threshold(text: Str) {
  claim @picker.threshold == (read_threshold(text) else old @picker.threshold)
  claim identical(@trial, old @trial)

  @picker.enter(text)
}

fn choose_draw_rule(choice: DrawRule) {
  claim @draw_rule == choice and @trial?.lineup == old @trial?.lineup
  claim if @trial is some(trial) and has_draws(trial.lineup.record) { trial.odds.rule == choice }

  @draw_rule = choice
  if edit @trial is some(trial) { trial.choose_rule(choice) }
}

fn shuffle_again() {
  claim @trial?.lineup.record == old @trial?.lineup.record

  if edit @trial is some(trial) { trial.shuffle_again(new_seed()) }
}

view Page() {
  <main>
    <toast.Definitions/>
    <div class="masthead">
      <svg viewBox="-12 -12 24 24" aria-hidden="true"><toast.Slice outcome={:win}/></svg>
      <h1>"The Unlucky Toast Test"</h1>
      if @trial is some(trial) {
        <CopyLink record={trial.lineup.record} rule={trial.odds.rule}/>
        <button class="ghost" aria-label="Edit record" on.click={edit_record()}>
          <Icon name={icons.pencil}/><span class="wide-only">"Edit record"</span>
        </button>
      }
    </div>
    if @trial is some(trial) {
      <Prompt
        trial={trial}
        threshold={@threshold}
        on.give_up={guess(none)}
        on.sweep={sweep()}
        on.shuffle={shuffle_again()}
      />
      <Room trial={trial} threshold={@threshold} on.pick={guess(value)}/>
      if trial.stage == :swept {
        <Findings
          trial={trial}
          threshold={@threshold}
          picker={@picker}
          on.pick_threshold={pick_threshold(value)}
          on.enter_threshold={enter_threshold(value)}
          on.choose_draw_rule={choose_draw_rule(value)}
        />
      }
    } else {
      <Entry
        notepad={edit @notepad}
        picker={@picker}
        draw_rule={@draw_rule}
        on.pick_threshold={pick_threshold(value)}
        on.enter_threshold={enter_threshold(value)}
        on.choose_draw_rule={choose_draw_rule(value)}
        on.drop_toast={@trial = Trial(value, @draw_rule, new_seed())}
      />
    }
    <toasts.ToastList/>
  </main>
}

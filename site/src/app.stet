// The page's state, and how its screens fit together.
import icons { Icon }
import router
import storage
import widgets/toasts
import ./entry { Entry }
import ./findings { Findings }
import ./lineup { Lineup, Seat }
import ./link { open_link }
import ./memory { Memory, Saved }
import ./prompt { Prompt }
import ./record { DrawRule, has_draws }
import ./room { Room }
import ./settings { Settings }
import ./sharing { CopyLink }
import ./threshold { Preset, read_threshold }
import ./toast
import ./trial { Stage, Trial }
import ./visits { discard_kept_visits }

// Each tab has its own, so a friend's link in a new tab doesn't replace what the player typed.
live saved = storage.slot("entry", Saved(), area: :tab, on.outside_change: catch_up())

var memory = Memory(@saved.value)
live threshold = @memory.picker.threshold

// There's no trial while the record is being typed.
var trial: Trial? = none

// New tables come from the page's controls or from a link, and never from some other task, such as
// one that follows the threshold.
claim never uses Lineup.new except [Page, open_shared_record]

task save {
  restart on @memory

  latest = @memory.to_saved()
  is_change = latest != @saved.value
  @saved.set(latest)
  if is_change and not @saved.has_failed { discard_kept_visits() }
}

// Another visit in this tab has saved something, so this one starts over from that.
fn catch_up() {
  @memory = Memory(@saved.value)
  @trial = none
}

task open_shared_record {
  restart on router.fragment()

  if router.fragment().is_empty() { return }
  link = open_link(router.fragment(), @memory.draw_rule)
  @memory.notepad.replace(link.text)
  @memory.draw_rule = link.rule

  // If the link is damaged, the entry screen says what's wrong with it.
  @trial = if link.record.is_empty() { none } else { Trial(link.record, link.rule, new_seed()) }

  // Left in the address bar, the record would give the answer away.
  router.replace("/")
}

fn new_seed() -> Int { Random.below(1_000_000_000) }

fn edit_record() {
  @trial = none
  Window.focus("record")
}

fn guess(picked: Seat?) {
  claim @trial?.lineup == old @trial?.lineup
  claim if old @trial?.stage == Stage.guessing { @trial?.stage == Stage.revealed(picked) }

  if edit @trial is some(trial) { trial.guess(picked) }
}

fn sweep() {
  claim @trial?.lineup == old @trial?.lineup
  claim if @trial is some(trial) { trial.stage == :swept }

  if edit @trial is some(trial) { trial.sweep() }
}

fn pick_threshold(choice: Preset?) {
  claim @memory.picker.preset == choice and identical(@trial, old @trial)

  @memory.picker.pick(choice)
}

fn enter_threshold(text: Str) {
  claim @memory.picker.threshold == (read_threshold(text) else old @memory.picker.threshold)
  claim identical(@trial, old @trial)

  @memory.picker.enter(text)
}

fn choose_draw_rule(choice: DrawRule) {
  claim @memory.draw_rule == choice and @trial?.lineup == old @trial?.lineup
  claim if @trial is some(trial) and has_draws(trial.lineup.record) { trial.odds.rule == choice }

  @memory.draw_rule = choice
  if edit @trial is some(trial) { trial.choose_rule(choice) }
}

fn shuffle_again() {
  claim @trial?.lineup.record == old @trial?.lineup.record

  if edit @trial is some(trial) { trial.shuffle_again(new_seed()) }
}

view Page() {
  <main>
    <toast.Definitions/>
    <div class="masthead">
      <svg viewBox="-12 -12 24 24" aria-hidden="true"><toast.Slice outcome={:win}/></svg>
      <h1>"The Unlucky Toast Test"</h1>
      if @trial is some(trial) {
        <CopyLink record={trial.lineup.record} rule={trial.odds.rule}/>
        <button class="ghost" aria-label="Edit record" on.click={edit_record()}>
          <Icon name={icons.pencil}/><span class="wide-only">"Edit record"</span>
        </button>
      }
    </div>
    if @trial is some(trial) {
      <Prompt
        trial={trial}
        threshold={@threshold}
        on.give_up={guess(none)}
        on.sweep={sweep()}
        on.shuffle={shuffle_again()}
      />
      <Room trial={trial} threshold={@threshold} on.pick={guess(value)}/>
      if trial.stage == :swept {
        <Findings trial={trial} threshold={@threshold} settings={TabSettings}/>
      }
    } else {
      <Entry
        notepad={edit @memory.notepad}
        is_threshold_refused={@memory.picker.is_refused()}
        settings={TabSettings}
        on.drop_toast={@trial = Trial(value, @memory.draw_rule, new_seed())}
      />
    }
    <toasts.ToastList/>
  </main>
}

// The first screen and the findings each have a place for this.
view TabSettings(has_draws: Bool) {
  <Settings
    picker={@memory.picker}
    draw_rule={@memory.draw_rule}
    has_draws={has_draws}
    on.pick_threshold={pick_threshold(value)}
    on.enter_threshold={enter_threshold(value)}
    on.choose_draw_rule={choose_draw_rule(value)}
  />
}

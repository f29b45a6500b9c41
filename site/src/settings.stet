// The controls for the threshold and for draws, which are on the first screen and under the mound.
import ./figures { threshold_text }
import ./picker { Picker }
import ./record { DrawRule }
import ./threshold { Preset }
import ./wording { choice_label }

pub view Settings(
  picker: Picker,
  draw_rule: DrawRule,
  has_draws: Bool,
  on.pick_threshold: Preset?,
  on.enter_threshold: Text,
  on.choose_draw_rule: DrawRule,
) {
  <ThresholdChoice
    picker={picker}
    on.pick={on.pick_threshold(value)}
    on.enter={on.enter_threshold(value)}
  />
  if has_draws {
    <DrawChoice rule={draw_rule} on.choose={on.choose_draw_rule(value)}/>
  }
}

view ThresholdChoice(picker: Picker, on.pick: Preset?, on.enter: Text) {
  <label class="threshold">
    "Unusual means rarer than"
    <select value={picker.preset?.name else "another"} on.change={on.pick(Preset.from_name(value))}>
      for choice in Preset.all {
        <option value={choice.name}>{threshold_text(choice.threshold())}</option>
      }
      <option value="another">"Another…"</option>
    </select>
  </label>
  if picker.preset is none { <Field picker={picker} on.enter={on.enter(value)}/> }
}

view Field(picker: Picker, on.enter: Text) {
  live in_use = threshold_text(picker.threshold)

  <div class="own-threshold">
    <div class="row">
      <label for="own-threshold">"Your threshold"</label>
      <input
        id="own-threshold"
        value={picker.text}
        inputmode="decimal"
        autocomplete="off"
        aria-describedby="threshold-advice"
        aria-invalid={picker.is_refused()}
        on.blur={on.enter(value)}
        on.keydown={
          // on.keydown.enter would miss Shift+Enter, which also submits a form.
          if event.key != "Enter" { return }
          event.prevent_default()
          on.enter(value)
        }
      />
      <span aria-hidden="true">"%"</span>
    </div>
    <p id="threshold-advice" role="status" class.danger={picker.is_refused()}>
      if picker.is_refused() {
        "That isn't a percentage from 0.01 to 20 with up to two decimals, so {@in_use} is still in use."
      } else {
        "{@in_use} is in use."
      }
    </p>
  </div>
}

view DrawChoice(rule: DrawRule, on.choose: DrawRule) {
  <label class="draw-rule">
    "A draw…"
    <select value={rule} on.change={on.choose(value)}>
      for choice in DrawRule.all {
        <option value={choice.name}>{choice_label(choice)}</option>
      }
    </select>
  </label>
}

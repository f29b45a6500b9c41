// What the threshold control holds: one of the usual thresholds, or the player's own.
import ./threshold { Preset, Threshold, read_threshold, threshold_reads_back, write_threshold }

// `preset` is none on "Another…", which shows the field. `text` is what was last entered there.
pub type Picker {
  pub readonly threshold: Threshold,
  pub readonly preset: Preset?,
  pub readonly text: Text,
}
  // The threshold in use is the one that the control shows, unless that's been refused.
  claim if @preset is some(preset) { @threshold == preset.threshold() and not @is_refused() }
  claim @is_refused() or read_threshold(@text) == @threshold

pub fn Picker.new(preset: Preset, typed: Threshold? = none) -> Picker {
  claim if typed is none {
    result.preset == preset
  } else {
    result.preset is none and result.threshold == typed
  }

  claim not result.is_refused()

  threshold = typed else preset.threshold()
  proof threshold_reads_back(threshold)
  Picker {
    threshold,
    preset: if typed is none { preset } else { none },
    text: write_threshold(threshold),
  }
}

pub fn Picker.is_refused(self) -> Bool { read_threshold(@text) is none }

pub fn Picker.pick(edit self, choice: Preset?) {
  claim @preset == choice
  claim if choice is none { @threshold == old @threshold and @text == old @text }

  if choice is some(preset) { self = Picker(preset) } else { @preset = none }
}

pub fn Picker.enter(edit self, text: Str) {
  claim @preset is none and @text == text
  claim if @is_refused() { @threshold == old @threshold }

  @preset = none
  @text = text
  if read_threshold(text) is some(typed) { @threshold = typed }
}

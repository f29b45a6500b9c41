// What a tab remembers through a reload, and the form that it's saved in.
import json { Json }
import ./notepad { Notepad }
import ./picker { Picker }
import ./record { DrawRule }
import ./threshold { Preset, Threshold }

// To add a setting, give it a field here. Then Memory.new won't compile until it reads the setting,
// and the claim on Memory.to_saved won't be proved until that writes it.
pub data Memory { notepad: Notepad, picker: Picker, draw_rule: DrawRule }

// Only this file looks inside. Tabs already hold this form, so a new field needs a default.
pub type Saved {
  text: Text = "",
  earlier: List<Text> = [],
  threshold: Preset = :usual,
  // If there's one of these, it's in use, and `threshold` isn't.
  typed_threshold: Threshold? = none,
  draw_rule: DrawRule = :ends,
}

pub Saved is Json

// What a new tab starts from.
pub fn Saved.new() -> Saved { Saved {} }

pub fn Memory.new(saved: Saved) -> Memory {
  Memory {
    notepad: Notepad(saved.text, saved.earlier),
    picker: Picker(saved.threshold, typed: saved.typed_threshold),
    draw_rule: saved.draw_rule,
  }
}

pub fn Memory.to_saved(self) -> Saved {
  // All of it comes back, except for how the threshold's field was spelled, or a refusal there.
  claim Memory { ..Memory(result), picker: @picker } == self
  claim Memory(result).picker.threshold == @picker.threshold
  claim Memory(result).picker.preset == @picker.preset

  var saved = Saved { text: @notepad.text, earlier: @notepad.earlier, draw_rule: @draw_rule }
  match @picker.preset {
    some(preset) => saved.threshold = preset
    none => saved.typed_threshold = @picker.threshold
  }

  saved
}

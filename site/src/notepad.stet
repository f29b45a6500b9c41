// What the player has written: the text in the field, and the texts that it has replaced.

// A text joins `earlier` at the front, unless it's there already, and then it keeps its place.
pub type Notepad { pub readonly text: Text, pub readonly earlier: List<Text> }
  // Nothing that the player wrote is lost, unless they edit it or ask for it to be forgotten.
  claim every method except [amend, forget_earlier] {
    every written: Text {
      if (old self).holds(written) { written.is_blank() or @holds(written) }
    }
  }

spec fn Notepad.holds(self, written: Str) -> Bool { @text == written or @earlier.has(written) }

pub fn Notepad.new(text: Str, earlier: [Text]) -> Notepad { Notepad { text, earlier } }

// This is for the player's own edits, a key or a result at a time.
pub fn Notepad.amend(edit self, text: Str) {
  claim @text == text and @earlier == old @earlier

  @text = text
}

pub fn Notepad.replace(edit self, text: Str) {
  claim @text == text

  if not @text.is_blank() and not @earlier.has(@text) { @earlier.insert(0, @text) }
  @earlier.retain(other => other != text)
  @text = text
}

pub fn Notepad.forget_earlier(edit self) {
  claim @text == old @text and @earlier.is_empty()

  @earlier.clear()
}

// A figure that may wrap after each of its commas, and nowhere else.
pub view Wrappable(figure: Str) {
  for at, group in figure.split_inclusive(',') key at {
    if at > 0 { <wbr/> }
    <span class="group">{group}</span>
  }
}

// The toaster, which throws each result onto a plate, or into a rack, as it's typed.
import ./record { Mix, Outcome }
import ./toast { Slice }

const tallest_pile = 190.0
const widest_row = 150.0

// The toaster stands this far back on the counter, so that the draws in the rack are clear of it.
const setback = 54.0

pub view Toaster(mix: Mix) {
  live wins = Int(mix.wins)
  live losses = Int(mix.losses)

  // The mouth curves up for a winning record, and down for a losing one.
  live smile = if @wins + @losses == 0 {
    10.0
  } else {
    (60.0 * F64(@wins - @losses) / F64(@wins + @losses)).clamp(-20.0, 20.0)
  }

  <svg
    class="toaster"
    viewBox="-260 -290 520 380"
    role="img"
    aria-label="A toaster, with {@wins} butter side up, {mix.draws} on edge and {@losses} butter side down"
  >
    <circle class="glow" cy="-100" r="175"/>
    <rect class="counter" x="-260" y={-22.0 - setback} width="520" height={112.0 + setback}/>
    <rect class="counter-edge" x="-260" y="38" width="520" height="52"/>
    <g class="appliance" transform="translate(0 {-setback})">
      <ellipse class="shadow" cy="10" rx="100" ry="10"/>
      <g transform="translate(0 -132) scale(4.6)"><g class="waiting"><Slice outcome={:win}/></g></g>
      <path class="dark" d="M-68 0h24v12h-24zM44 0h24v12h-24zM84-92h16a6 6 0 0 1 0 12h-16z"/>
      <path class="body" d="M-86 0V-88Q-86-128-46-128H46Q86-128 86-88V0Z"/>
      <rect class="chrome" x="-90" y="-14" width="180" height="18" rx="7"/>
      <rect class="chrome" x="-58" y="-133" width="116" height="9" rx="4.5"/>
      <path class="shine" d="M-72-58V-86Q-72-110-50-113"/>
      <circle class="dark" cx="-27" cy="-78" r="7"/>
      <circle class="dark" cx="27" cy="-78" r="7"/>
      <path class="mouth" d="M-18-48q18 {@smile} 36 0"/>
    </g>
    <Plate x={-176} outcome={:win} count={@wins} caption={@wins.with_noun("win", "wins")}/>
    <Rack draws={mix.draws}/>
    <Plate x={176} outcome={:loss} count={@losses} caption={@losses.with_noun("loss", "losses")}/>
  </svg>
}

view Plate(x: Int, outcome: Outcome, count: Int, caption: Str) {
  live thickness = min(9.0, tallest_pile / F64(max(count, 1)))

  <g class="plate" transform="translate({x} 0)">
    <ellipse class="shadow" cy="12" rx="70" ry="21"/>
    <ellipse class="china" cy="6" rx="70" ry="22"/>
    <ellipse class="china rim" cy="6" rx="54" ry="15"/>
    for level in 0..count {
      height = F64(level) * @thickness
      <g transform="translate({level * 7 % 11 - 5} {-height})">
        <g class="thrown" style.--from-x="{-x}px" style.--from-y="{height - 140.0 - setback}px">
          <g transform="scale(4.4 1.7) rotate({level * 13 % 31 - 15})">
            <Slice outcome={outcome}/>
          </g>
        </g>
      </g>
    }
    <text y="72">{caption}</text>
  </g>
}

// The draws stand side by side in front of the toaster.
view Rack(draws: Int) {
  live pitch = min(20.0, widest_row / F64(max(draws, 1)))

  <g class="rack">
    <rect class="china rim" x="-88" y="22" width="176" height="12" rx="6"/>
    for slot in 0..draws {
      x = (F64(slot) - F64(draws - 1) / 2.0) * @pitch
      <g transform="translate({x} 0)">
        <g class="thrown" style.--from-x="{-x}px" style.--from-y="{-140.0 - setback}px">
          <g transform="scale(1.6 2.7)"><Slice outcome={:draw}/></g>
        </g>
      </g>
    }
    <text y="72">{draws.with_noun("draw", "draws")}</text>
  </g>
}

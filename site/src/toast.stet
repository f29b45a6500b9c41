// The three ways that a slice of toast can land. Each is drawn once, and every slice on the page
// refers to one.
import ./record { Outcome }

// A slice is centered on the origin, and fits in a square of this size.
pub const slice_size = 24.0

const outline = "M-7 9.5Q-8.8 9.5-8.6 7.7L-8-1.8C-11.6-4-10-9.5-4-9.5H4C10-9.5 11.6-4 8-1.8L8.6 7.7Q8.8 9.5 7 9.5Z"

pub view Definitions() {
  <svg class="definitions" aria-hidden="true">
    <defs>
      <g id="butter-up">
        <path d={outline} fill="#96561c" transform="translate(0 1.5)"/>
        <path d={outline} fill="#d58f3a"/>
        <path d={outline} fill="#fbe2a7" transform="scale(0.82)"/>
        <path d="M-5-2C-5-6 1-6 3-5S6-1 5.5 2 3 5 0 5.5-6 4-5-2Z" fill="#ffcf3f"/>
        <rect
          x="-2.8"
          y="-2.6"
          width="5.6"
          height="4.8"
          rx="1"
          transform="rotate(-14)"
          fill="#fff6b8"
          stroke="#e8ab17"
          stroke-width="0.5"
        />
      </g>
      <g id="on-edge">
        <ellipse cy="9.6" rx="5.5" ry="1.8" fill="#0003"/>
        <path
          d="M-3.4 10V-4.5C-5-6.5-4.6-10.5 0-10.5S5-6.5 3.4-4.5V10Z"
          fill="#b4600f"
          stroke="#6e3507"
          stroke-width="0.8"
        />
        <path d="M-1.2-7.5V8" stroke="#e39a45" stroke-width="1.2" stroke-linecap="round"/>
        <path d="M3.6-2V5" stroke="#ffcf3f" stroke-width="1.8" stroke-linecap="round"/>
      </g>
      <g id="butter-down">
        <path d="M2 8C2 13 7 12.5 8.5 11.5S12.5 10 11.5 7 9 3 7 4Z" fill="#ffcf3f"/>
        <path d={outline} fill="#21110a" transform="translate(0 1.5)"/>
        <path d={outline} fill="#3b2010"/>
        <path d={outline} fill="#6b3d1e" transform="scale(0.82)"/>
        <path
          d="M-5-1.5-1-5.5M-4 3.5 4.5-5M0.5 5 4.5 1"
          stroke="#43240f"
          stroke-width="1.4"
          stroke-linecap="round"
        />
      </g>
    </defs>
  </svg>
}

pub view Slice(outcome: Outcome) {
  match outcome {
    :win => <use class="slice" href="#butter-up"/>
    :draw => <use class="slice" href="#on-edge"/>
    :loss => <use class="slice" href="#butter-down"/>
  }
}

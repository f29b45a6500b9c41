<svg xmlns="http://www.w3.org/2000/svg" viewBox="-12 -12 24 24">
  <path d="M-7 9.5Q-8.8 9.5-8.6 7.7L-8-1.8C-11.6-4-10-9.5-4-9.5H4C10-9.5 11.6-4 8-1.8L8.6 7.7Q8.8 9.5 7 9.5Z" fill="#fbe2a7" stroke="#c47d2b" stroke-width="2.4"/>
  <rect x="-4" y="-3.5" width="8" height="7" rx="1.5" transform="rotate(-14)" fill="#ffc41f"/>
</svg>

.prompt { display: flex; flex-wrap: wrap; align-items: center; gap: 0.75rem 2rem }
hgroup { flex: 1 1 24rem; outline: none; scroll-margin-top: 5rem }
h2 { font-size: clamp(1.4rem, 3.2vw, 2.2rem); line-height: 1.15 }
p { max-width: 44rem; min-height: 2lh; font-size: 1rem; overflow-wrap: anywhere }
button { min-height: 2.75rem }
button:not(.primary) { background: light-dark(#efe0c2, #352d27) }
button:not(.primary):hover { background: light-dark(#e7d3ab, #443a32) }

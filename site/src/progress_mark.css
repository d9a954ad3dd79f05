.mark { display: grid; flex: none; place-content: center; width: 1.6em; height: 1.6em; border-radius: 50%; color: var(--faded); }
.mark :global(svg) { width: 1em; height: 1em; }
.open { background: var(--paper); color: var(--ink); box-shadow: inset 0 0 0 1px var(--faded); }
.matched { background: var(--rust); color: #fff; }
.bettered { background: #ffd866; color: var(--ink); box-shadow: inset 0 0 0 2px var(--rust); }

.help { width: min(50rem, 100vw - 1rem); max-width: none; }
p { margin: 0; }
b { color: var(--rust); }

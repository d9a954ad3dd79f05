.contents { columns: 18rem; column-gap: 1.5rem; margin: 0; padding: 0.5rem 0; list-style: none; }
li { margin: 0; break-inside: avoid; border-bottom: 1px dotted #33291f40; }
button { display: flex; align-items: center; gap: 0.5rem; width: 100%; min-height: 2.5rem; padding: 0 0.4rem; }
button:hover { background: var(--postcard-white); }
button[aria-current] { background: var(--postcard-white); box-shadow: inset 3px 0 var(--rust); }
.name { flex: 1; font: italic 1.05rem/1.1 var(--font-heading); text-align: start; }
.count { font-size: 0.8rem; text-align: end; }

.stamp {
  padding: 0.1rem 0.25rem;
  border: 3px double;
  border-radius: 0.3rem;
  color: var(--rust);
  font: 700 0.7rem var(--font-heading);
  rotate: -7deg;
}

.guidebook { width: min(66rem, 100vw - 1rem); max-width: none; scroll-padding-top: 5rem; }

/* Close stays in reach, however far down a phone is scrolled. */
header { position: sticky; top: 0; z-index: 1; background: var(--paper); box-shadow: 0 -0.5rem 0 1rem var(--paper); }

p { margin: 0; }

/* The margin brings the tabs back into sight when this is given the focus. */
.tally { outline: none; font-weight: 600; scroll-margin-top: 20rem; }

.entries {
  display: grid;
  grid-template-columns: repeat(auto-fill, minmax(min(26rem, 100%), 1fr));
  gap: 1rem;
  margin: 0;
  padding: 0.75rem 0;
  list-style: none;
}

.entry {
  display: grid;
  grid-template: "picture words" 1fr "picture buttons" auto / min(38%, 11rem) minmax(0, 1fr);
  align-items: start;
  gap: 0.5rem 0.8rem;
  margin: 0;
  padding: 0.6rem;
  background: var(--postcard-white);
  box-shadow: 0 1px 5px #33291f30;
}

.entry > :global(.picture) { grid-area: picture; }
.entry > .row { grid-area: buttons; gap: 0.4rem; }
.words { display: grid; grid-area: words; gap: 0.25rem; font-size: 0.85rem; }
h3 { margin: 0; font: italic 600 1.1rem/1.2 var(--font-heading); }
.par { display: flex; align-items: center; gap: 0.3rem; }
.best { color: var(--faded); }

/* A phone's width, as in style.css. */
@media (width < 520px) {
  .entry { grid-template-areas: "picture words" "buttons buttons"; }
  .entry button { flex: 1; min-height: 2.5rem; }
}

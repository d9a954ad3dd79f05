.readout { display: grid; align-content: start; gap: 0.6rem; min-height: var(--readout-height); padding: 0.4rem 1rem 0.8rem; }
header { display: flex; align-items: center; gap: 0.8rem; }
h2 { margin: 0; font: italic 600 1.25rem/1.2 var(--font-heading); }
p { margin: 0; color: var(--faded); font-size: 0.85rem; }
.standing, .promise { color: var(--rust); font-weight: 600; }
.promise { display: flex; align-items: center; gap: 0.3rem; }
.history { padding: 0.5rem 0.7rem; border-radius: 0.4rem; background: #e4e0f2; color: #37356b; }

.score {
  display: grid;
  flex: none;
  place-content: center;
  width: 4.2rem;
  height: 4.2rem;
  border: 4px double;
  border-radius: 50%;
  color: var(--rust);
  font-size: 0.62rem;
  line-height: 1;
  text-align: center;
  rotate: -7deg;
}

.score strong { font: 700 1.8rem/1 var(--font-heading); }

.marks { display: grid; grid-template-columns: repeat(5, 1fr); gap: 0.4rem 0.6rem; margin: 0; padding: 0; font-size: 0.78rem; }
.marks li { display: grid; align-items: center; margin: 0; text-align: left; }
.marks .number { text-align: inherit; }
.bar { height: 0.4rem; border-radius: 1rem; background: #33291f1f; }
.bar span { display: block; height: 100%; border-radius: inherit; background: var(--rust); transition: width 0.15s; }

/* The large layout. Its limits have to be those in style.css. */
@media (width > 980px) and (height >= 36rem) {
  .readout { gap: 0.9rem; min-height: 0; padding: 1.1rem; }
  header { flex-direction: column; gap: 0.5rem; text-align: center; }
  .promise { justify-content: center; }
  .marks { grid-template-columns: 1fr; font-size: 0.85rem; }
  .marks li { grid-template-columns: 4rem 1fr 3rem; }
  .marks .number { text-align: right; }
  .marks + .advice { min-height: 3.4rem; padding-top: 0.7rem; border-top: 1px dashed #33291f40; }
}

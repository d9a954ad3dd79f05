.map { justify-self: center; width: min(100%, 22rem); padding: 0.5rem 0.6rem 0.8rem; }
header { display: flex; align-items: center; }
h2 { flex: 1; margin: 0; font: italic 600 1.15rem var(--font-heading); text-align: center; }
p { margin: 0; color: var(--faded); font-size: 0.8rem; text-align: center; }

.chart {
  position: relative;
  margin-block: 0.3rem 0.6rem;
  border-radius: 0.4rem;
  background: conic-gradient(at 1px 1px, #33291f14 25%, #e9e6c8 0 50%, #33291f14 0) 0 0 / 20% 20%;
}

.chart > svg { display: block; width: 100%; }
.trail { fill: none; stroke: #8a6a3d; stroke-width: 5; stroke-dasharray: 12 10; stroke-linejoin: round; }
.beam { fill: #ffc92e80; }
.spot { fill: #fff; stroke: var(--rust); stroke-width: 10; }
.hiker { fill: #2d5f96; stroke: #fff; stroke-width: 5; }

.crag {
  position: absolute;
  display: grid;
  place-content: center;
  width: 1.6rem;
  height: 1.6rem;
  min-height: 0;
  padding: 0;
  border-radius: 50%;
  translate: -50% -50%;
}

.crag:hover { background: #fff; }

.tally { color: var(--ink); font-size: 0.95rem; font-weight: 600; }
.legend { display: flex; flex-wrap: wrap; justify-content: center; gap: 0.2rem 0.5rem; margin: 0.5rem 0 0; padding: 0; }
.legend li { display: flex; align-items: center; gap: 0.3rem; margin: 0; color: var(--faded); font-size: 0.75rem; }
.ring { width: 1.2em; height: 1.2em; margin: 0.2em; border: 3px solid var(--rust); border-radius: 50%; background: #fff; }

/* The large layout. Its limits have to be those in style.css. */
@media (width > 980px) and (height >= 36rem) {
  .map { top: var(--panel-top); left: 1.25rem; width: var(--panel-width); }
}

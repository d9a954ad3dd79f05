.viewfinder { position: relative; container-type: size; overflow: hidden; cursor: grab; touch-action: none; user-select: none; }
.viewfinder:active { cursor: grabbing; }
canvas { position: absolute; inset: 0; width: 100%; height: 100%; }

/* A larger window shows more round the frame, and never more inside it. */
.frame {
  position: absolute;
  top: 50%;
  left: 50%;
  translate: -50% -50%;
  width: var(--frame);
  aspect-ratio: 1;
  color: #fff;
  box-shadow: 0 0 0 1px #fff4, 0 0 0 100vmax #1d162b1c;
  pointer-events: none;
}

/* The mask leaves only the corners of this border. */
.frame::before {
  content: "";
  position: absolute;
  inset: -2px;
  border: 3px solid;
  mask: conic-gradient(at 56px 56px, transparent 75%, #000 0) -28px -28px;
  transition: color 0.2s;
}

.frame.found::before { color: #ffd866; }

.bearings, .year {
  position: absolute;
  inset: auto auto 0.4rem 50%;
  translate: -50%;
  margin: 0;
  padding: 0.15rem 0.6rem;
  border-radius: 1rem;
  background: #241c2c99;
  font: 0.7rem ui-monospace, monospace;
  white-space: nowrap;
}

.year { inset: 0.5rem auto auto 50%; font: italic 1.1rem var(--font-heading); }

.flash { position: absolute; inset: 0; background: #fff; opacity: 0; }

@media (prefers-reduced-motion: no-preference) {
  .flash { animation: flash 0.5s ease-out; }
}

@keyframes flash { from { opacity: 0.8; } }

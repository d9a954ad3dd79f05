.controls { display: flex; align-items: center; justify-content: center; gap: 0.1rem; padding: 0.35rem 0.6rem; }

button {
  flex: 0 1 4.6rem;
  flex-direction: column;
  gap: 0.15rem;
  width: 4.6rem;
  min-width: min-content;
  height: auto;
  padding: 0.4rem 0;
  font-size: 0.72rem;
  white-space: nowrap;
  user-select: none;
}

button :global(svg) { width: 1.35rem; height: 1.35rem; }
.walk { touch-action: none; }
.held { background: #a8452f26; }

/* This and the padding above make the --controls-height in style.css. */
.shutter {
  flex: none;
  width: 3.5rem;
  height: 3.5rem;
  margin-inline: 0.4rem;
  border-radius: 50%;
  box-shadow: inset 0 0 0 2px var(--rust), inset 0 0 0 4px var(--paper);
}

.years { flex-basis: 5.6rem; width: 5.6rem; }

/* A phone, or a low layout whose side column leaves the camera as little room. style.css has those limits too. */
@media (width < 520px), (width < 780px) and (height < 36rem) {
  .controls { gap: 0; padding-inline: 0.2rem; }
  button { font-size: 0.6rem; }
  .shutter { margin-inline: 0.1rem; }
}

@import "stet/look";

@palette { color: #a8452f; gray: warm }

:root {
  --paper: #faf3e3;
  --ink: #33291f;
  --faded: #6d5f4e;
  --rust: #a8452f;
  --stacked-view-height: max(16rem, 100dvh - 20.5rem);
  --directions-height: 2.5rem;
  --panel-top: max(6rem, 16dvh);
  --panel-width: clamp(13rem, 50vw - 34dvh - 3rem, 16rem);
  --font-heading: "Iowan Old Style", Palatino, "Palatino Linotype", Georgia, "Liberation Serif", serif;
}

.paper { background: var(--paper); color: var(--ink); }

.picture { display: block; width: 100%; aspect-ratio: 4 / 3; }

.far-future { padding: 0.1rem 0.5rem; border-radius: 1rem; background: #e4e0f2; color: #37356b; font-size: 0.8rem; white-space: nowrap; }

dialog > header { display: flex; align-items: center; gap: 0.5rem; }
dialog h2 { flex: 1; margin: 0; font: italic 600 1.6rem/1.15 var(--font-heading); }

/* A question may name hundreds of postcards, one to a line. */
dialog.confirm { background: var(--paper); color: var(--ink); }
dialog.confirm p { max-height: 40dvh; margin-top: 1rem; padding-block: 0.5rem; border-block: 1px solid #33291f40; overflow-y: auto; white-space: pre-line; }

/* In a narrow window, the parts are stacked. */
.hike {
  display: grid;
  grid-template-columns: minmax(0, 1fr);
  align-content: start;
  min-height: 100dvh;
  background: var(--paper);
  color: var(--ink);
}

:root:has(.directions) { scroll-padding-block: var(--directions-height); }
.hike:has(.directions) { --stacked-view-height: max(16rem, 100dvh - 20.5rem - var(--directions-height)); }
.camera { display: contents; }
.viewfinder { --frame: 90cqmin; height: var(--stacked-view-height); }

/* However many messages there are, they keep off the controls and the reading. The widget sets a height inline. */
.toasts { --toasts-inset: 4rem 1rem auto auto; max-height: calc(var(--stacked-view-height) - 1.5rem) !important; }

.masthead { display: flex; align-items: center; gap: 0.4rem; padding: 0.5rem 0.75rem; }
.masthead hgroup { flex: 1; }
.masthead p { display: none; }
.masthead h1 { margin: 0; font: italic 600 1.25rem/1.1 var(--font-heading); }

@media (width < 520px), (width >= 640px) and (height < 36rem) {
  .masthead { gap: 0.2rem; }
  .masthead button:not(.icon) { gap: 0.25rem; padding-inline: 0.3rem; }
}

@media (width < 360px), (640px <= width < 900px) and (height < 36rem) {
  .masthead .word { display: none; }
}

/* In a low one, the camera fills the left side, and the rest scrolls beside it. Stet's notice of a failed save
   moves off the camera's buttons, here and below, unless it's in a dialog. */
@media (width >= 640px) and (height < 36rem) {
  :root { --side-width: clamp(18rem, 40vw, 26rem); }
  .hike { padding-left: calc(100% - var(--side-width)); }
  .camera { position: fixed; inset: 0 var(--side-width) 0 0; display: flex; flex-direction: column; }
  .viewfinder { flex: 1; height: auto; }
  .toasts { --toasts-inset: 0.5rem auto auto 0.5rem; max-height: calc(100dvh - 9rem) !important; }
  body > #notices { inset: auto 1.5rem 0.5rem auto; width: calc(var(--side-width) - 2rem); }
}

/* In a large one, they float over the landscape, and the frame leaves them room. */
@media (width > 980px) and (height >= 36rem) {
  .hike { position: relative; display: block; }
  .viewfinder { --frame: min(100cqw - 500px, 68cqh); height: 100dvh; }
  :is(.hike, .camera) > .paper { position: absolute; border-radius: 0.7rem; box-shadow: 0 6px 24px #1d162b4d; }
  .readout { top: var(--panel-top); right: 1.25rem; width: var(--panel-width); }
  .camera > .directions { position: fixed; inset: 0.75rem auto auto 50%; translate: -50%; width: min(26rem, 100vw - 40rem); }
  .controls { bottom: 1rem; left: 50%; translate: -50%; width: max-content; max-width: calc(100% - 2 * var(--panel-width) - 3.5rem); }
  body > #notices { inset: auto 1.25rem 1rem auto; width: var(--panel-width); }
  .toasts { --toasts-inset: auto auto 5.75rem 0.75rem; max-width: calc(max(250px, 50vw - 34dvh) - 1.5rem); max-height: calc(100dvh - 7rem) !important; }
  .hike:has(.directions) .toasts { max-height: calc(100dvh - 11rem) !important; }

  .masthead { position: absolute; inset: 0 0 auto; z-index: 1; padding: 1rem 1.25rem; pointer-events: none; }
  .masthead hgroup { text-shadow: 0 1px 10px #1d162b; }
  .masthead h1 { color: #fff; font-size: 2rem; }
  .masthead p { display: block; width: fit-content; margin: 0; color: #fff; }
  .masthead button { pointer-events: auto; }
}

@import "stet/look";

/* The page has three layouts, each with a section below.

     Stacked   any other window
     Low       (width >= 640px) and (height < 36rem)
     Large     (width > 980px) and (height >= 36rem)

   A media query can't use a variable, so these are written out again. Large is in src/readout.css and
   src/trail_map.css, and Low's height is in src/controls.css. A phone's width, under 520px, is here and in
   src/controls.css and src/guidebook_pages.css. test/windows.py tries a window on each side of Large's limits
   and a phone's width, so change it too. */

@palette { color: #a8452f; gray: warm }

:root {
  --paper: #faf3e3;
  --ink: #33291f;
  --faded: #6d5f4e;
  --rust: #a8452f;
  --postcard-white: #fffdf8;
  --font-heading: "Iowan Old Style", Palatino, "Palatino Linotype", Georgia, "Liberation Serif", serif;

  /* These two are measured, and don't size anything. The masthead is this tall when a phone wraps its title, and
     the controls are the shutter and its padding (src/controls.css), rounded up. */
  --masthead-height: 3.75rem;
  --controls-height: 4.25rem;

  /* These two parts are at least this tall, and grow with their words. */
  --readout-height: 12.5rem;
  --directions-height: 2.5rem;
}

.paper { background: var(--paper); color: var(--ink); }

.picture { display: block; width: 100%; aspect-ratio: 4 / 3; }

.far-future { padding: 0.1rem 0.5rem; border-radius: 1rem; background: #e4e0f2; color: #37356b; font-size: 0.8rem; white-space: nowrap; }

dialog > header { display: flex; align-items: center; gap: 0.5rem; }
dialog h2 { flex: 1; margin: 0; font: italic 600 1.6rem/1.15 var(--font-heading); }

/* A question may name hundreds of postcards, one to a line. */
dialog.confirm { background: var(--paper); color: var(--ink); }
dialog.confirm p { max-height: 40dvh; margin-top: 1rem; padding-block: 0.5rem; border-block: 1px solid #33291f40; overflow-y: auto; white-space: pre-line; }

/* Stacked. The view gets the height that's left once the masthead, the controls and the reading are in sight. */
.hike {
  --height-of-the-rest: calc(var(--masthead-height) + var(--controls-height) + var(--readout-height));
  --stacked-view-height: max(16rem, 100dvh - var(--height-of-the-rest));
  display: grid;
  grid-template-columns: minmax(0, 1fr);
  align-content: start;
  min-height: 100dvh;
  background: var(--paper);
  color: var(--ink);
}

:root:has(.directions) { scroll-padding-block: var(--directions-height); }
.hike:has(.directions) { --stacked-view-height: max(16rem, 100dvh - var(--height-of-the-rest) - var(--directions-height)); }
.camera { display: contents; }
.viewfinder { --frame: 90cqmin; height: var(--stacked-view-height); }

/* However many messages there are, they keep off the controls and the reading, so each layout limits their height.
   That's !important because the widget sets one inline. Here they start under the masthead, and end inside the view.
   The 1.5rem is for a masthead on one line, whose view starts 1rem above them, and for a gap of 0.5rem. */
.toasts {
  --toasts-inset: calc(var(--masthead-height) + 0.25rem) 1rem auto auto;
  max-height: calc(var(--stacked-view-height) - 1.5rem) !important;
}

.masthead { display: flex; align-items: center; gap: 0.4rem; padding: 0.5rem 0.75rem; }
.masthead hgroup { flex: 1; }
.masthead p { display: none; }
.masthead h1 { margin: 0; font: italic 600 1.25rem/1.1 var(--font-heading); }

/* The masthead is short of room on a phone, and in Low's side column. */
@media (width < 520px), (width >= 640px) and (height < 36rem) {
  .masthead { gap: 0.2rem; }
  .masthead button:not(.icon) { gap: 0.25rem; padding-inline: 0.3rem; }
}

@media (width < 360px), (640px <= width < 900px) and (height < 36rem) {
  .masthead .word { display: none; }
}

/* Low. The camera fills the left side, and the rest scrolls beside it. Stet's notice of a failed save
   moves off the camera's buttons, here and below, unless it's in a dialog. */
@media (width >= 640px) and (height < 36rem) {
  :root { --side-width: clamp(18rem, 40vw, 26rem); }
  .hike { padding-left: calc(100% - var(--side-width)); }
  .camera { position: fixed; inset: 0 var(--side-width) 0 0; display: flex; flex-direction: column; }
  .viewfinder { flex: 1; height: auto; }
  body > #notices { inset: auto 1.5rem 0.5rem auto; width: calc(var(--side-width) - 2rem); }

  /* Messages hang 0.5rem from the top, and end 1.75rem above the directions, which leaves those room to wrap. */
  .toasts {
    --toasts-inset: 0.5rem auto auto 0.5rem;
    max-height: calc(100dvh - 0.5rem - 1.75rem - var(--directions-height) - var(--controls-height)) !important;
  }
}

/* Large. The parts float over the landscape. The frame keeps clear of the panels and the messages because all
   three are sized from these variables. The viewfinder fills the window, so its cqh and cqw are the window's, but
   for a scrollbar. */
@media (width > 980px) and (height >= 36rem) {
  :root {
    /* The frame is this much of the window's height, which leaves room for the masthead and the controls. The
       page's tests count on it (src/hiker.tests). */
    --frame-percent: 68;

    /* It shrinks if that would leave less than this on each side: the narrowest panel, its margin and a gap. */
    --least-side: 250px;

    /* What's left above and beside a frame that hasn't had to shrink. */
    --above-frame: calc((100 - var(--frame-percent)) / 2 * 1dvh);
    --beside-frame: calc(50vw - var(--frame-percent) / 2 * 1dvh);

    /* A panel is level with the frame's top, or else under the masthead. Its margin and gap take the 3rem. */
    --panel-top: max(6rem, var(--above-frame));
    --panel-width: clamp(13rem, var(--beside-frame) - 3rem, 16rem);
  }

  .hike { position: relative; display: block; }
  .viewfinder { --frame: min(100cqw - 2 * var(--least-side), var(--frame-percent) * 1cqh); height: 100dvh; }
  :is(.hike, .camera) > .paper { position: absolute; border-radius: 0.7rem; box-shadow: 0 6px 24px #1d162b4d; }
  .readout { top: var(--panel-top); right: 1.25rem; width: var(--panel-width); }
  .camera > .directions { position: fixed; inset: 0.75rem auto auto 50%; translate: -50%; width: min(26rem, 100vw - 40rem); }
  .controls { bottom: 1rem; left: 50%; translate: -50%; width: max-content; max-width: calc(100% - 2 * var(--panel-width) - 3.5rem); }
  body > #notices { inset: auto 1.25rem 1rem auto; width: var(--panel-width); }

  /* Messages pile up on the frame's left, with 0.75rem on each side. They start 0.5rem above the controls, which
     are 1rem up, and stop short of the window's top. */
  .toasts {
    --pile-bottom: calc(1rem + var(--controls-height) + 0.5rem);
    --pile-top: 1.25rem;
    --toasts-inset: auto auto var(--pile-bottom) 0.75rem;
    max-width: calc(max(var(--least-side), var(--beside-frame)) - 2 * 0.75rem);
    max-height: calc(100dvh - var(--pile-bottom) - var(--pile-top)) !important;
  }

  /* The directions hang 0.75rem from the top, and get 2rem in which to wrap. */
  .hike:has(.directions) .toasts { --pile-top: calc(0.75rem + var(--directions-height) + 2rem); }

  .masthead { position: absolute; inset: 0 0 auto; z-index: 1; padding: 1rem 1.25rem; pointer-events: none; }
  .masthead hgroup { text-shadow: 0 1px 10px #1d162b; }
  .masthead h1 { color: #fff; font-size: 2rem; }
  .masthead p { display: block; width: fit-content; margin: 0; color: #fff; }
  .masthead button { pointer-events: auto; }
}

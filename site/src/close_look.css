.pair { display: grid; grid-template-columns: repeat(auto-fit, minmax(16rem, 1fr)); gap: 1.25rem; }
figure { margin: 0; padding: 0.6rem; background: var(--postcard-white); box-shadow: 0 2px 10px #33291f40; }
figcaption, p { margin: 0.5rem 0 0; color: inherit; font: italic 1.1rem var(--font-heading); text-align: center; }
.fate { margin-top: 1rem; color: var(--rust); font-size: 1.35rem; }
.unseen { display: grid; place-content: center; gap: 1rem; min-height: 10rem; border: 2px dashed #33291f40; }
label { margin-inline-end: auto; }

.album { width: min(66rem, 100vw - 1rem); max-width: none; scroll-padding-bottom: 5rem; }

.postcards {
  display: grid;
  grid-template-columns: repeat(auto-fill, minmax(16rem, 1fr));
  gap: 1.5rem;
  margin: 0;
  padding: 1rem 0 1.5rem;
  list-style: none;
}

li { margin: 0; rotate: -1deg; transition: rotate 0.2s; }
li:nth-child(even) { rotate: 1.2deg; }
li:hover { rotate: 0deg; }

.postcard {
  position: relative;
  display: block;
  width: 100%;
  padding: 0.6rem;
  border-radius: 2px;
  background: var(--postcard-white);
  box-shadow: 0 2px 10px #33291f40;
}

.caption { display: block; padding-top: 0.5rem; font: italic 1.05rem var(--font-heading); text-align: center; }

.stamp {
  position: absolute;
  top: 1rem;
  right: 1rem;
  padding: 0.45rem 0.4rem;
  border: 3px dotted var(--postcard-white);
  background: var(--rust);
  color: #fff;
  font: 700 1.15rem var(--font-heading);
}

.far-future { position: absolute; top: 1rem; left: 1rem; }

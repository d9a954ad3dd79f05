/* In a narrow window it's under the landscape, and sticks to the window's edge if that scrolls away. */
.directions {
  position: sticky;
  inset-block: 0;
  z-index: 2;
  display: flex;
  align-items: center;
  gap: 0.5rem;
  min-height: var(--directions-height);
  padding: 0.2rem 0.3rem 0.2rem 0.75rem;
  box-shadow: 0 0 0 1px #33291f26;
}

.directions > :global(svg) { flex: none; color: var(--rust); }
p { flex: 1; margin: 0; font-size: 0.85rem; font-variant-numeric: tabular-nums; line-height: 1.2; }
strong { color: var(--rust); }

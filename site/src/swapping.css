/* The buttons stay in reach down here, where a phone's messages don't cover them. */
footer { position: sticky; bottom: 0; justify-content: end; background: var(--paper); box-shadow: 0 0.75rem 0 1.25rem var(--paper); }

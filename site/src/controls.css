nav {
  position: relative;
  display: flex;
  gap: 0.35rem;
  align-items: center;
  padding: 0.25rem;
  border-radius: 0.9rem;
  background: var(--panel);
}

/* Where the row is short of room, no button gets smaller than a finger. Sound's word goes under its icon. */
@media (width < 26rem) or (40rem <= width < 46rem) {
  nav { gap: 2px; padding-inline: 2px; }
  .sound { flex-direction: column; gap: 0; min-width: 3.25rem; padding: 0; font-size: 0.75rem; line-height: 1.2; }
  .sound :global(svg) { font-size: 1rem; }
}

@media (width < 26rem) {
  .sound { min-width: max(100vw - 18.25rem, 3.25rem); }
}

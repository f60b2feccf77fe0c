nav {
  position: absolute;
  top: 0.75rem;
  right: 0.75rem;
  display: flex;
  gap: 0.35rem;
  align-items: center;
  padding: 0.4rem;
  border-radius: 0.9rem;
  background: var(--panel);
}

@media (max-width: 48rem) {
  nav { top: auto; right: 50%; bottom: 0.2rem; translate: 50%; padding: 0.25rem; }
}

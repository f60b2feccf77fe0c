header {
  position: absolute;
  top: 0.75rem;
  left: 0.75rem;
  width: min(23rem, 100% - 1.5rem);
  padding: 0.6rem 0.85rem;
  border-radius: 0.9rem;
  background: var(--panel);
  color: white;
  pointer-events: none;
}

h1 { margin: 0; font: italic 500 1.45rem/1.2 Georgia, "Iowan Old Style", serif; }
p { margin: 0; font-size: 0.82rem; font-variant-numeric: tabular-nums; }
.remark { color: #dbe5ff; }

ol { display: flex; gap: 2px; margin: 0.5rem 0 0.4rem; padding: 0; list-style: none; }

li {
  flex: 1;
  margin: 0;
  border-radius: 2px 2px 0.6rem 0.6rem;
  color: #10142a;
  font: 600 0.58rem/1.25rem var(--font-sans);
  text-align: center;
  transition: translate 0.3s, box-shadow 0.3s;
}

li.deep { color: white; }
li.lit { translate: 0 -3px; box-shadow: 0 0 0 1.5px white; transition-duration: 0s; }

/* On a phone, the title would hide the top of the village. */
@media (max-width: 48rem) or (max-height: 28rem) {
  h1 { display: none; }
}

/* Its size never depends on its words, so nothing moves when they change. */
header {
  position: relative;
  width: min(23rem, 100%);
  padding: 0.4rem 0.75rem;
  border-radius: 0.9rem;
  background: var(--panel);
  color: white;
  pointer-events: none;
}

h1 { margin: 0; font: italic 500 1.3rem/1.5rem Georgia, "Iowan Old Style", serif; }

p {
  min-height: 1rem;
  margin: 0;
  font-size: 0.82rem;
  line-height: 1rem;
  font-variant-numeric: tabular-nums;
  white-space: nowrap;
}

.remark { color: #dbe5ff; }

ol { display: flex; gap: 2px; margin: 0.35rem 0 0.25rem; padding: 0; list-style: none; }

li {
  flex: 1;
  margin: 0;
  border-radius: 2px 2px 0.6rem 0.6rem;
  color: #10142a;
  font: 600 0.58rem/1.25rem var(--font-sans);
  text-align: center;
  transition: translate 0.3s, box-shadow 0.3s;
}

li.deep { color: white; }
li.lit { translate: 0 -3px; box-shadow: 0 0 0 1.5px white; transition-duration: 0s; }

/* On an upright phone, the hint may need two lines. */
@media (width < 40rem) {
  header { padding: 0.8rem 0.65rem; }
  h1 { display: none; }
  p { font-size: 0.78rem; }
  .remark { min-height: 2rem; white-space: normal; }
}

/* In a low or small window, it's a strip along the top. */
@media (width >= 40rem) and ((width < 52rem) or (height < 33rem)) {
  header {
    display: grid;
    grid-template: "name date key" "name remark key" / auto 21.5rem minmax(0, 21.5rem);
    align-items: center;
    width: auto;
    padding-block: 0.3rem;
  }

  h1 { grid-area: name; margin-right: 1rem; white-space: nowrap; }
  .date { grid-area: date; }
  .remark { grid-area: remark; }
  ol { grid-area: key; margin: 0; }
}

@media (40rem <= width < 52rem) {
  h1 { display: none; }
}

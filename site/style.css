@import "stet/look";

@palette { color: #7fa8f0; gray: cool }

html, body { height: 100%; overflow: hidden; background: #141a33; }
canvas { position: absolute; inset: 0; width: 100%; height: 100%; touch-action: none; }
.alert { position: absolute; top: 45%; left: 50%; translate: -50%; }

/* Each panel has its own part of a grid, so none can overlap another. This is an upright phone's. */
main {
  --panel: rgb(18 26 58 / 0.72);
  position: fixed;
  inset: 0;
  display: grid;
  grid-template:
    "title    zoom"
    ".        ." 1fr
    "dresser  dresser"
    "controls controls" / minmax(0, 1fr) auto;
  place-items: start center;
  gap: 0.25rem;
  padding: 0.25rem;
}

main > header { grid-area: title; justify-self: start; }
main > nav { grid-area: controls; }
.dresser { grid-area: dresser; }
.zoom-corner { grid-area: zoom; justify-self: end; }
.zoom-corner > * { position: relative; inset: auto; margin: 0; }

@media (width < 40rem) {
  .zoom-corner > * { flex-direction: column; }
}

/* A phone on its side, or a small window. */
@media (width >= 40rem) {
  main {
    grid-template:
      "title   title"
      ".       zoom" 1fr
      "dresser controls" / minmax(0, 1fr) auto;
  }

  main > nav { align-self: end; }
}

/* There's room for the title and the controls side by side. */
@media (width >= 52rem) and (height >= 33rem) {
  main {
    grid-template:
      "title title   controls controls" 1fr
      ".     dresser dresser  zoom" / 1fr 14.75rem 14.75rem 1fr;
    padding: 0.5rem;
  }

  main > nav { place-self: start end; }
  .zoom-corner { align-self: end; }
}

/* The whole village is shown, so the dresser can stand in the sky, where it hides no ice. */
@media (height >= 37rem) and (min-aspect-ratio: 8/5) {
  main {
    grid-template:
      "title controls"
      "title dresser" 1fr
      ".     zoom" / 1fr auto;
  }

  .dresser { justify-self: end; }
}

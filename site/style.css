@import "stet/look";

@palette { color: #7fa8f0; gray: cool }

html, body { height: 100%; overflow: hidden; background: #141a33; }
main { position: fixed; inset: 0; --panel: rgb(18 26 58 / 0.72); }
canvas { position: absolute; inset: 0; width: 100%; height: 100%; touch-action: none; }
.alert { position: absolute; top: 45%; left: 50%; translate: -50%; }
.zoom-corner { position: absolute; right: 0; bottom: 0; }

/* On a phone, the controls and the dresser are along the bottom. */
@media (max-width: 48rem) {
  .zoom-corner { bottom: auto; top: 9.25rem; }
}

@import "stet/look";

@palette { color: #7fa8f0; gray: cool }

html, body { height: 100%; overflow: hidden; background: #141a33; }
main { position: fixed; inset: 0; }
canvas { position: absolute; inset: 0; width: 100%; height: 100%; touch-action: none; }
.alert { position: absolute; top: 45%; left: 50%; translate: -50%; }
main > button { position: absolute; bottom: 1rem; left: 1rem; }

/* Its box takes in all that's drawn of it, since that's what the picture goes by. */
.dresser {
  --wood: #8a5330;
  --dark-wood: #4a2916;
  position: relative;
  isolation: isolate;
  display: flex;
  gap: 4px;
  width: min(29.5rem, 100%);
  height: clamp(3.7rem, 13vh - 0.75rem, 5.45rem);
  padding: 10px 8px 0;
  transition: opacity 0.15s;
  touch-action: none;
  user-select: none;
  -webkit-user-select: none;
}

.dresser::after {
  content: "";
  position: absolute;
  inset: 7px 4px 0;
  z-index: -1;
  border-radius: 0 0 0.35rem 0.35rem;
  background: linear-gradient(var(--dark-wood), var(--wood) 30%, #6f3f22);
  box-shadow: 0 0 0 1px #24130a, 0 3px 10px rgb(8 10 30 / 0.6);
}

/* Its cornice has a cap of snow, as the roofs do. */
.dresser::before {
  content: "";
  position: absolute;
  inset: 0 0 auto;
  height: 7px;
  border-bottom: 3px solid #a8693c;
  border-radius: 0.6rem 0.6rem 2px 2px;
  background: linear-gradient(#f4f7ff, #c5d3f2);
  box-shadow: 0 1px 0 #24130a;
}

.dresser.shut::before { background: #c4854f; }

/* The pan in the hand is drawn behind it. */
.dresser.receiving { opacity: 0.7; }

button {
  position: relative;
  display: flex;
  flex: 1;
  flex-direction: column;
  gap: 0;
  align-items: stretch;
  min-width: 0;
  min-height: 0;
  padding: 0;
  border-radius: 0.7rem 0.7rem 0 0;
  background: none;
  cursor: grab;
  touch-action: none;
}

button.bare, .shut button { cursor: not-allowed; }
button:focus-visible { outline: 2px solid white; outline-offset: 1px; }

.nook {
  position: relative;
  flex: 1;
  overflow: hidden;
  border-radius: 0.7rem 0.7rem 0 0;
  background:
    radial-gradient(ellipse at 50% 100%, rgb(255 214 140 / 0.75), transparent 80%),
    repeating-linear-gradient(90deg, #3f6482 0 10px, #30506b 10px 11px);
  box-shadow: inset 0 2px 5px rgb(0 0 0 / 0.6);
  transition: filter 0.15s;
}

.dresser:not(.shut) button:not(.bare):hover .nook, .arriving .nook { filter: brightness(1.25); }
.arriving .nook { box-shadow: inset 0 0 0 2px #ffd98a; }

.pan {
  position: absolute;
  inset: 2px 0 0;
  width: 100%;
  height: calc(100% - 2px);
  fill: currentColor;
  stroke: #0d0d18;
  stroke-width: 0.5;
  stroke-linecap: round;
  stroke-linejoin: round;
}

.handles { fill: none; stroke: currentColor; stroke-width: 1.3; filter: drop-shadow(0 0 0.4px #0d0d18); }
.shade { fill: rgb(20 24 60 / 0.25); stroke: none; }
.gleam { stroke: rgb(255 255 255 / 0.55); stroke-width: 1.2; }
.bare .pan { opacity: 0.2; }

/* A latticed shutter comes down over each nook. */
.door {
  position: absolute;
  inset: 0;
  display: grid;
  place-items: center start;
  translate: 0 -100%;
  visibility: hidden;
  background:
    repeating-linear-gradient(45deg, #a8693c 0 1.5px, transparent 1.5px 7px),
    repeating-linear-gradient(-45deg, var(--wood) 0 1.5px, rgb(20 12 8 / 0.3) 1.5px 7px);
  color: #ffd98a;
  transition: translate 0.5s, visibility 0.5s;
}

.shut .door { translate: 0; visibility: visible; }
.lock { display: flex; padding: 2px; border-radius: 0 50% 50% 0; background: #24130a; font-size: 0.7rem; }

.count {
  position: absolute;
  top: 2px;
  right: 2px;
  min-width: 1rem;
  padding: 0 0.15rem;
  border-radius: 0.5rem;
  background: linear-gradient(#ffe6a6, #d9a544);
  box-shadow: 0 1px 2px rgb(0 0 0 / 0.6);
  color: #2e1a08;
  font: 700 0.7rem/1rem var(--font-sans);
  text-align: center;
}

.bare .count { background: #b9b4ad; }

/* The shelf's edging has the pan's pitches, from empty to full. */
.trim { display: flex; gap: 1px; height: 0.55rem; border-top: 2px solid #c4854f; }
i { flex: 1; border-radius: 0 0 0.5rem 0.5rem; box-shadow: 0 1px 1px rgb(0 0 0 / 0.45); }

.name {
  color: #fff3dd;
  font: italic 500 0.78rem/1.05rem Georgia, "Iowan Old Style", serif;
  text-align: center;
  white-space: nowrap;
}

/* In a small window, it leaves all the room that it can for the village. */
@media (width < 52rem) or (height < 33rem) {
  .dresser { gap: 2px; height: 3.7rem; padding-inline: 6px; }
  .name { font-size: 0.72rem; line-height: 0.9rem; }
}

/* In the sky it stands tall, to the right of any village's top street and above its second. */
@media (height >= 37rem) and (min-aspect-ratio: 8/5) {
  .dresser {
    flex-direction: column;
    gap: 0;
    width: min(50vw - 53vh - 0.75rem, 27vh + 0.5rem, 14.5rem);
    height: clamp(8.7rem, 30.75vh - 4rem, 15.45rem);
    padding: 8px 8px 2px;
  }

  button {
    display: grid;
    grid-template: "nook name count" 1fr "nook trim count" auto / 34% 1fr auto;
    column-gap: 5px;
    padding-top: 1px;
    border-bottom: 2px solid #c4854f;
    border-radius: 0;
  }

  .nook { grid-area: nook; border-radius: 0.5rem 0.5rem 0 0; }
  .name { grid-area: name; align-self: end; font-size: clamp(0.78rem, 2vh, 0.95rem); line-height: 1.1; text-align: left; }
  .trim { grid-area: trim; height: clamp(0.4rem, 1.2vh, 0.65rem); margin-bottom: clamp(2px, 2vh - 10px, 8px); border: 0; }
  .count { position: static; grid-area: count; align-self: center; }
}

@import "stet/look";

@palette { color: #8a63f0 }

:root {
  --radius: 12px;
  --font-sans: ui-rounded, "Nunito", "Segoe UI", system-ui, sans-serif;
  --font-heading: var(--font-sans);
  --night: #120f2b;
  --panel: #201b45;
  --groove: #38316b;
  --spark: #ffe066;
  --plus: #ff8a6b;
  --minus: #62b8ff;
  --happy: #6df0a8;
  --soft: #c3bce8;
}

html { background: var(--night); color-scheme: dark; }

/* As the page grows, no scroll bar may narrow the tank, and the browser mustn't scroll it. */
html { overflow-y: scroll; overflow-anchor: none; }

body {
  min-height: 100dvh;
  background: radial-gradient(120% 80% at 30% 0%, #261c57, var(--night) 70%) var(--night);
}

/* The page is as wide as it can be while the whole tank still fits in the window. */
.page {
  --side: 19.5rem;
  max-width: max(60rem, (100dvh - 12rem) * 1.6 + var(--side) + 4.5rem);
  margin: 0 auto;
  padding: clamp(0rem, (100dvh - 62vw) / 3, 2rem) 1.25rem 1rem;
  background: none;
}

.page > header {
  display: flex;
  flex-wrap: wrap;
  align-items: center;
  gap: 0.5rem 1.5rem;
  padding: 1rem 0;
}

h1 { margin: 0; font-size: 1.5rem; font-weight: 800; }
h1 span { color: var(--spark); text-shadow: 0 0 18px #ffc933aa; }

.room {
  padding: 0;
  display: grid;
  grid-template-columns: minmax(0, 1fr) var(--side);
  gap: 0.9rem 1.1rem;
  align-content: start;
  align-items: start;
}

aside { display: grid; gap: 0.75rem; }

.panel {
  padding: 0.9rem 1rem;
  border-radius: 18px;
  background: var(--panel);
  box-shadow: inset 0 0 0 1px #ffffff12;
}

/* The tank */

.stage {
  position: relative;
  padding: 7px;
  border-radius: 26px;
  background: linear-gradient(150deg, #a6e4f5aa, #4d6fb066 35%, #4d6fb055 70%, #a6e4f588);
  box-shadow: 0 14px 40px #0008;
}

canvas {
  display: block;
  width: 100%;
  aspect-ratio: 8 / 5;
  border-radius: 20px;
  background: radial-gradient(circle at 50% 48%, #0f4259 8%, #081c38);
  outline: none;
  user-select: none;
  -webkit-tap-highlight-color: transparent;
  touch-action: none;
}

canvas.can-grab { cursor: grab; }
canvas.grabbing { cursor: grabbing; }

/* These take no room, and stay in sight when the page is scrolled. */
.notices {
  position: sticky;
  top: 0.3rem;
  z-index: 1;
  display: grid;
  justify-items: center;
  align-content: start;
  grid-auto-rows: max-content;
  height: 0;
  margin-right: calc(var(--side) + 1.1rem);
  pointer-events: none;
}

.notices p {
  margin: 0 0 0.3rem;
  padding: 0.2rem 0.7rem;
  border-radius: 14px;
  font-size: 0.85rem;
  line-height: 1.25;
  text-align: center;
}

.notices .unsaved { margin-top: -0.3rem; background: var(--spark); color: var(--night); }
.headline { display: none; }
.headline p { background: #201b45d9; box-shadow: inset 0 0 0 1px #ffffff44; }
.headline .won { background: #16423fd9; box-shadow: inset 0 0 0 2px var(--happy); }
.headline b { color: var(--happy); font-size: 1.1rem; }

/* The eel's pulses */

.tickler { display: grid; gap: 0.7rem; }
.charge { display: grid; gap: 0.45rem; text-align: center; }
.charge p { color: var(--soft); font-size: 0.9rem; }

.pulses { display: flex; justify-content: center; gap: 0.7rem; color: #6a61a8; }
.pulses svg { display: block; width: 1.9rem; height: 1.9rem; fill: transparent; transition: 0.25s; }

.pulses .stored svg {
  color: var(--spark);
  fill: var(--spark);
  filter: drop-shadow(0 0 6px #ffc93399);
}

.timer { height: 5px; border-radius: 3px; background: var(--groove); overflow: hidden; }
.timer div { height: 100%; background: var(--spark); }
.timer.napping div { background: var(--minus); }

button.tickle {
  height: 3.25rem;
  border: 0;
  border-radius: 16px;
  background: linear-gradient(#ffe97f, #ffc53d);
  box-shadow: 0 4px 0 #b57c12;
  color: #2b1c00;
  font-size: 1.25rem;
  font-weight: 800;
  touch-action: manipulation;
}

button.tickle:hover { filter: brightness(1.06); }
button.tickle:active { translate: 0 3px; box-shadow: 0 1px 0 #b57c12; }

button.tickle[aria-disabled="true"] {
  background: var(--groove);
  box-shadow: none;
  color: var(--soft);
}

/* The tricks */

.tricks { flex: 1; min-width: 0; }
[role="tablist"] { gap: 0.15rem; margin: 0; border: 0; box-shadow: none; }

[role="tab"] {
  position: relative;
  height: 2.25rem;
  min-height: 0;
  margin: 0;
  padding: 0 0.75rem;
  font-size: 0.9rem;
  border: 0;
  border-radius: 999px;
  box-shadow: none;
  color: var(--soft);
  white-space: nowrap;
  outline-offset: -2px;
}

/* A child's name for a trick can be very wide. The card has all of it. */
[role="tab"] span, .trick > button span {
  overflow: hidden;
  text-overflow: ellipsis;
  white-space: nowrap;
}

[role="tab"] span { max-width: min(14rem, 36vw); scroll-margin: 6rem 2.5rem; }

[role="tab"]:hover { color: white; }
[role="tab"][aria-selected="true"] { background: #6f4fe0; color: white; }

/* A star takes no room, or a win could add a row of tabs above the tank. */
.star {
  position: absolute;
  top: 0;
  right: 0;
  width: 0.85rem;
  height: 0.85rem;
  color: var(--spark);
  fill: var(--spark);
}

.trick { display: grid; gap: 0.55rem; overflow-wrap: anywhere; }
.trick > button { min-width: 0; }
.trick h2 { margin: 0 0 0.25rem; font-size: 1.1rem; }
.trick p { font-size: 0.92rem; line-height: 1.4; }
.trick.won { background: #16423f; box-shadow: inset 0 0 0 2px var(--happy); }
.trick.won h2 { color: var(--happy); }
.refusal { color: var(--spark); }

.wishes { display: flex; gap: 1rem; margin: 0; padding: 0; color: var(--soft); font-size: 0.85rem; }
.wishes li { display: flex; align-items: center; gap: 0.35rem; margin: 0; }
.score { display: grid; grid-template-columns: auto 1fr; align-items: center; gap: 0.7rem; }
.score span { color: var(--happy); font-size: 0.85rem; font-weight: 700; }
.score .timer div { background: var(--happy); }

/* The bulb meter */

.meter { display: grid; gap: 0.5rem; }
.meter h2 { margin: 0; padding-top: 0.55rem; border-top: 1px solid #ffffff18; font-size: 1rem; }
.meter p { color: var(--soft); font-size: 0.9rem; }

.lamps {
  display: grid;
  grid-template-columns: repeat(6, 1fr);
  margin: 0 -0.4rem;
  padding: 0;
  list-style: none;
}

.lamps:empty { display: none; }
.lamps li { margin: 0; }

button.lamp {
  display: grid;
  justify-items: center;
  gap: 0.2rem;
  width: 100%;
  padding: 0.4rem 0 0.2rem;
  border-radius: 10px;
  color: var(--soft);
  font-size: 0.75rem;
  font-variant-numeric: tabular-nums;
}

button.lamp[aria-pressed="true"] { background: var(--groove); color: white; }

.lamp i {
  width: 1.2rem;
  height: 1.2rem;
  border: 1.5px solid hsl(var(--hue) 80% 65%);
  border-radius: 50%;
  background: hsl(var(--hue) calc(45% + 55% * var(--glow)) calc(22% + 58% * var(--glow)));
  box-shadow: 0 0 12px 2px hsl(var(--hue) 100% 60% / var(--glow));
}

.whiskers { display: grid; grid-template-columns: repeat(3, 1fr); gap: 0.25rem; margin: 0; }
.whiskers dt { color: var(--soft); font-size: 0.75rem; }

.whiskers dd {
  margin: 0;
  font-weight: 700;
  font-variant-numeric: tabular-nums;
  white-space: nowrap;
}

.plus { color: var(--plus); }
.minus { color: var(--minus); }
.gap { color: var(--spark); }

/* The controls under the tank */

.play { display: grid; gap: 0.9rem; }

.tools {
  display: flex;
  flex-wrap: wrap;
  justify-content: center;
  align-items: center;
  gap: 0.35rem;
}

.tray button:not(.segmented *) {
  border-color: transparent;
  background: var(--panel);
  box-shadow: inset 0 0 0 1px #ffffff1c;
}

.tray button:not(.segmented *):hover:enabled { background: var(--groove); }
.segmented { background: var(--panel); }
.segmented button { color: var(--soft); }
.segmented button[aria-pressed="true"] { background: var(--groove); color: white; }
.switch { margin-inline: 0.4rem; }
.undo { display: grid; width: 3.5rem; outline: none; }
.tray .undo button { padding-inline: 0; }

.tray {
  display: flex;
  flex-wrap: wrap;
  align-items: center;
  justify-content: space-between;
  gap: 0.6rem;
}

.workbench { justify-content: start; }

.picked { display: flex; flex-wrap: wrap; justify-content: center; align-items: center; gap: 0.6rem; }
.picked > span { margin-left: 0.4rem; color: var(--soft); font-size: 0.85rem; }

/* The tray's tooltips lie over the workbench. */
[role="tooltip"] { pointer-events: none; }

/* Dialogs */

.page > header button.icon { border-color: transparent; background: var(--panel); }
dialog.keep, dialog.confirm { background: var(--panel); overflow-wrap: anywhere; }
.trick dialog h2 { display: block; margin-bottom: 0.6rem; font-size: 1.1rem; }
dialog.help { width: min(50rem, 100vw - 2rem); max-width: none; background: var(--panel); }
.help header { display: flex; align-items: center; justify-content: space-between; }
.help h2 { margin: 0; }
.help .columns { --column-width: 13rem; margin-top: 1rem; }

.help ul {
  display: grid;
  gap: 0.8rem;
  margin: 0;
  padding: 0;
  color: var(--soft);
  list-style: none;
}

.help li { margin: 0; }
.help b:first-child { color: white; }

/* A mouse can't swipe along a row of tabs, so a wide window has several rows. */
@media (min-width: 62.01rem) and (min-height: 32.01rem) {
  [role="tablist"] { flex-wrap: wrap; max-height: 17vh; overflow-y: auto; scrollbar-width: thin; }
  [role="tab"] span { scroll-margin-block: 2rem; }
}

/* A window that's too narrow for two columns stacks everything, and keeps Tickle in reach. */
@media (max-width: 62rem) and (orientation: portrait),
  (max-width: 42rem) and (min-height: 32.01rem) {
  /* The tank has the height that the header, the card and the Tickle bar leave. */
  .page { --tank-height: calc(100svh - 18.5rem); --card-height: 7.2rem; padding: 0 0.6rem; }
  .stage { align-self: center; width: min(100%, var(--tank-height) * 1.6); }
  .page > header { justify-content: space-between; gap: 0.3rem; padding: 0.5rem 0; }
  h1 { flex: 1; font-size: 1.2rem; }
  .tricks { order: 1; flex-basis: 100%; }
  .notices { margin-right: 0; }

  .room { display: flex; flex-direction: column; align-items: stretch; gap: 0.55rem; }
  .play, aside { display: contents; }
  .panel { padding: 0.6rem 0.8rem; }
  .tray { justify-content: center; }
  .tray button:not(.icon) { gap: 0.2rem; padding-inline: 0.5rem; font-size: 0.85rem; }
  .switch { margin-inline: 0.2rem 0; font-size: 0.85rem; }

  .trick {
    order: -1;
    grid-template-columns: auto 1fr;
    grid-template-rows: minmax(0, auto);
    align-content: space-between;
    gap: 0.3rem 0.8rem;
  }

  /* The card is above the tank, so its height is fixed. Words that don't fit can be scrolled. */
  .trick.words-change { height: var(--card-height); }
  .trick > :first-child, .trick > button { grid-column: 1 / -1; }
  .trick h2 { display: inline; margin-right: 0.4em; font-size: 0.9rem; }
  .trick p { display: inline; font-size: 0.85rem; }
  .trick > div:first-child { line-height: 1.15; overflow-y: auto; }
  .trick > button { min-height: 2rem; height: 2rem; }
  .wishes { gap: 0.6rem; font-size: 0.72rem; }
  .score { grid-template-columns: none; gap: 0.1rem; }
  .score span { font-size: 0.72rem; }

  .tickler {
    position: sticky;
    bottom: 0;
    order: 1;
    margin: auto -0.6rem 0;
    border-radius: 18px 18px 0 0;
    grid-template-columns: 1fr 8.5rem;
    align-items: center;
    box-shadow: inset 0 0 0 1px #ffffff22, 0 0 18px #000a;
  }

  .charge { gap: 0.25rem; }
  .charge p { font-size: 0.8rem; }
  .pulses svg { width: 1.3rem; height: 1.3rem; }
}

/* On a phone the tank stands upright. */
@media (max-width: 38rem) and (orientation: portrait) {
  .stage { width: min(100%, var(--tank-height) * 5 / 8); padding: 5px; }
  canvas { aspect-ratio: 5 / 8; }
}

/* On the narrowest, a card takes more lines, and the title and the eel's status mustn't. */
@media (max-width: 23rem) {
  .page { --tank-height: calc(100svh - 20.5rem); --card-height: 7.6rem; }
  h1 { font-size: 1.05rem; }
  .tickler { grid-template-columns: 1fr 7.5rem; }
  .charge p { font-size: 0.72rem; }
  button.tickle { padding-inline: 0; }
}

/* In a short window the card goes under the tank, which needs its room. */
@media (max-height: 45rem) {
  .page { --tank-height: calc(100svh - 11rem); --card-height: auto; }
  .stage { order: -2; }
}

/* Then the card's words lie over the tank, as they do on a phone's side. */
@media (max-height: 45rem) and (max-width: 62rem) and (orientation: portrait),
  (max-height: 45rem) and (max-width: 42rem),
  (max-height: 26rem) {
  .headline { display: block; }
}

/* A phone on its side has little height to spare. */
@media (max-height: 32rem) and (orientation: landscape) {
  .page { --side: 16rem; padding-inline: 0.6rem; }
  .page > header { flex-wrap: nowrap; gap: 0.75rem; padding: 0.3rem 0; }
  h1 { font-size: 1rem; }
  [role="tab"] { padding: 0 0.5rem; font-size: 0.8rem; }
  .wishes { font-size: 0.72rem; }
  .headline { justify-self: start; }
  .stage { justify-self: center; width: min(100%, (100svh - 4.2rem) * 1.6); }
}

/* A small one has room beside the tank for just the pulses and Tickle. */
@media (max-width: 38rem) and (max-height: 32rem) and (orientation: landscape) {
  .page { --side: 8.5rem; }
  .room { gap: 0.55rem; }
  .play, aside { display: contents; }
  .tickler { order: -2; align-self: stretch; align-content: center; padding: 0.6rem; }
  .trick { order: -1; }
  .trick, .tray, .meter { grid-column: 1 / -1; }
  .pulses { gap: 0.15rem; }
  .pulses svg { width: 1.3rem; height: 1.3rem; }
  .charge p { min-height: 2lh; font-size: 0.8rem; }
  button.tickle { padding-inline: 0; }
}

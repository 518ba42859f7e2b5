@import "stet/look";

@palette { color: #d2402a; gray: warm; buttons: ink }

:root {
  --paper: #f4efe3;
  --white: #fffdf6;
  --ink: #0d0e14;
  --vermilion: #c23620;
  --font-sans: "Iowan Old Style", "Palatino Linotype", Palatino, Georgia, "Liberation Serif", serif;
  --font-heading: var(--font-sans);
  --font-size: 16px;
  --radius: 4px;
}

body { background: var(--paper); color: var(--ink) }

/* The picture fills the window, and the slips lie on it either side of the tower. */
main {
  display: grid;
  grid-template: "report . tray" 1fr "report . controls" auto / 16.5rem 1fr 14.5rem;
  gap: 0.6rem;
  align-items: end;
  position: relative;
  min-height: max(100dvh, 15rem);
  padding: 1.25rem;
}

canvas { position: absolute; inset: 0; width: 100%; height: 100%; touch-action: none; user-select: none; cursor: crosshair }
canvas.with-glove { cursor: grab }
canvas.with-glove:active { cursor: grabbing }
canvas.over-window { cursor: pointer }

/* The painted aim shows that the canvas has the focus. */
canvas:focus-visible { outline: none }

/* A slip of paper that lies on the picture, and stays readable once the sky is black. */
.slip {
  z-index: 1;
  padding: 1.25rem 1.1rem 1rem;
  background: var(--white);
  border: solid var(--ink);
  border-width: 1.5px 2px 3px 1.5px;
  border-radius: 14rem 0.7rem 12rem 0.6rem / 0.6rem 12rem 0.7rem 14rem;
}

.report { grid-area: report }
.hint { grid-area: report; place-self: start; margin: 0; font-style: italic; pointer-events: none }

h1 { margin: 0; font-size: 1.5rem; font-weight: 400; line-height: 1 }
h1 em { display: block; font-size: 2.7rem; font-weight: 700; letter-spacing: -0.03em }

.news, .room-for-news { min-height: 2.6em; margin: 0.6rem 0; color: var(--vermilion); font-style: italic; line-height: 1.3 }
.score { margin: 0 0 0.4rem; white-space: nowrap }
.score strong { font-size: 1.9rem; line-height: 1 }
.totals, .room-for-news { display: none }

.on-shift h1 em { font-size: 2.1rem }
.clock { margin: 0.3rem 0 0; font-size: 2.7rem; font-weight: 700; line-height: 1 }
.clock.nearly-up { color: var(--vermilion) }
.job { margin: 0.4rem 0 0.6rem }
.job .news, .job .room-for-news { min-height: 0; margin: 0 }
.progress { margin: 0; line-height: 1.3; white-space: nowrap }
.clock, .progress, .tools .left { font-variant-numeric: lining-nums tabular-nums }

.ledger { display: block; margin: 0; font-size: 0.92rem; line-height: 1.4; font-variant-numeric: lining-nums tabular-nums }
.ledger div { display: flex; justify-content: space-between }
.ledger dt, .ledger dd { margin: 0; color: inherit; font: inherit }
.ledger .nil { color: #77726a }
.ledger div:last-child { margin-top: 0.25rem; padding-top: 0.2rem; border-top: 3px double var(--ink); font-weight: 700 }

.controls { grid-area: controls; display: flex; flex-wrap: wrap; justify-content: space-around; padding: 0.5rem }
.controls button { color: var(--ink) }
.controls .windows { width: 100%; color: var(--vermilion); font-size: 1.05rem; font-weight: 700 }

.tray { grid-area: tray; padding: 0.8rem }
.tools { display: grid; gap: 2px }

.tools button {
  display: flex;
  align-items: center;
  justify-content: start;
  gap: 0.65rem;
  padding: 0.25rem 0.4rem;
  font-size: 1.05rem;
  border-radius: 1.4rem 0.5rem 1.6rem 1.2rem / 1.2rem 1.6rem 0.5rem 1.4rem;
}

.tools .shortcut { margin-left: auto }
.tools .left { flex: 1; font-size: 0.85rem; font-weight: 700; text-align: right; white-space: nowrap }
.tools button:has(.left) { column-gap: 0.35rem }
.tools kbd { color: inherit }
.tools button:hover { background: var(--paper) }
.tools button[aria-pressed="true"] { background: var(--ink); color: var(--white) }
.tools .unavailable { color: #77726a }
.tools .unavailable[aria-pressed="true"] { background: #77726a }
.tools .unavailable .left { font-weight: 400 }
.tools .unavailable .daub { --daub: #ddd9cf; opacity: 0.45 }

.daub {
  display: grid;
  flex: none;
  place-items: center;
  width: 2rem;
  height: 2rem;
  color: var(--ink);
  background: var(--daub);
  border-radius: 58% 42% 52% 48% / 45% 56% 44% 55%;
}

.daub svg { width: 1.2rem; height: 1.2rem }

.advice { min-height: 5.2em; margin: 0.6rem 0.3rem 0; font-size: 0.95rem; font-style: italic; line-height: 1.3 }

.tool-water { --daub: #a6cfee }
.tool-soap { --daub: #f5c0d0 }
.tool-wax { --daub: #f3cd74 }
.tool-lamp { --daub: #f3a58c }
.tool-glove { --daub: #b5dcc0 }
.tool-peel { --daub: #f4e77e }
.tool-night { --daub: #b3b5d6 }

/* A shift's last card takes the tray's place. The tray keeps its room, so the picture stays put. */
.result { grid-area: tray; display: grid; gap: 0.5rem; outline: none }
.tray:has(+ .result) { visibility: hidden }
.result h2, .result p { margin: 0; line-height: 1.3 }
.result h2 { font-size: 1.6rem; font-style: italic; font-weight: 700 }
.shortage { display: inline-block; color: var(--vermilion); font-style: italic }
.result footer { display: grid; gap: 0.4rem }
.result button { background: var(--white); border: 1.5px solid var(--ink) }
.result button:hover { background: var(--paper) }

/* The list of shifts and a shift's first card. */
dialog.docket { width: min(28rem, 100vw - 1.5rem); max-width: none; max-height: calc(100dvh - 1rem); padding: 1rem 1.25rem; color: var(--ink) }
.docket > * { margin: 0 }
.docket > * + * { margin-top: 0.6rem }
.docket h2 { font-size: 1.6rem; font-style: italic; font-weight: 700; line-height: 1.1 }
.docket header, .docket footer { display: flex; align-items: center; justify-content: space-between; gap: 0.5rem }
.docket blockquote { margin: 0; padding: 0; border: 0; color: inherit; font-size: 1.05rem; font-style: italic; line-height: 1.35 }
.docket p { margin: 0.2rem 0 0 }
.docket .signed { text-align: right }

.docket .shifts { margin-top: 0.2rem; padding: 0; list-style: none; line-height: 1.25 }
.shifts li { position: relative; display: grid; grid-template-columns: 1fr auto; column-gap: 0.5rem; margin: 0; padding: 0.4rem 0.5rem; border-top: 1px solid #d9d3c4 }
.shifts li:hover { background: var(--paper) }
.shifts button { justify-self: start; font-size: 1.1rem }
.shifts small { grid-area: 2 / 1 / auto / -1; color: #5d5952; font-size: 0.88rem }
.shifts [aria-current="true"] { color: var(--vermilion) }

/* The whole row is the button's target. */
.shifts button::after { content: ""; position: absolute; inset: 0 }

/* When there's no room beside the tower, the slips become bars above and below it. */
@media (max-width: 64rem), (max-aspect-ratio: 13/10), (max-height: 36rem) {
  main {
    grid-template: "report" auto "stage" minmax(15rem, 1fr) "tray" auto "controls" auto / minmax(0, 1fr);
    gap: 0;
    align-items: stretch;
    padding: 0;
  }

  canvas, .hint { grid-area: stage }
  .slip { padding: 0.4rem 0.6rem; border-width: 0; border-radius: 0 }
  .report { display: grid; grid-template-columns: 1fr auto; align-items: baseline; align-content: start }
  h1, h1 em, .score strong { display: inline; font-size: 1.3rem }
  .bulletin { order: 1; grid-column: 1 / -1; display: grid; grid-template-columns: 1fr auto; column-gap: 0.4rem }
  .totals { display: grid; align-content: start; margin: 0.1rem 0; font-size: 0.8rem; line-height: 1.3; white-space: nowrap }
  .news, .room-for-news, .advice, .score, .hint { min-height: 0; margin: 0.1rem 0; font-size: 0.88rem }
  .advice { min-height: 2.6em; text-align: center }
  .ledger, .tools .shortcut { display: none }
  .tools { grid-template-columns: repeat(7, minmax(0, 1fr)); gap: 0 }
  .tools button { flex-direction: column; gap: 0.1rem; padding: 0.3rem 0; font-size: 0.75rem; white-space: nowrap; border-radius: 0.5rem }
  .tools .left { font-size: inherit; line-height: 1 }
  .tools .unavailable .left { font-size: 0.68rem; line-height: 0.75rem }
  .result { grid-template-columns: 1fr auto; gap: 0 0.5rem; align-content: space-between; align-items: baseline }
  .result { background: var(--paper); border: 2px solid var(--ink); border-radius: 0.5rem }
  .result h2 { font-size: 1.3rem; white-space: nowrap }
  .result p { font-size: 0.88rem }
  .result .details, .result footer { grid-column: 1 / -1 }
  .result footer { grid-auto-flow: column; grid-auto-columns: 1fr }
  .result button { padding-inline: 0.3rem; white-space: nowrap }
  .controls { justify-content: center; padding-top: 0 }
  .controls .windows { width: auto }
  .controls button:not(.icon) { padding-inline: 0.5rem }

  /* The picture would move if the report grew. So each figure has a set width, and all the lines
     of news lie unseen under the present one. */
  .score strong, .totals b { display: inline-block; text-align: right; font-variant-numeric: lining-nums tabular-nums }
  .score strong { width: 2ch }
  .totals b { width: 4.5ch }
  .news, .room-for-news { grid-area: 1 / 1 }
  .room-for-news { display: block; visibility: hidden }
  .room-for-news::before { content: attr(data-line) }

  /* Overtime's clock has no longest reading. If the line is ever too full, the title gives way. */
  .on-shift { grid-template-columns: minmax(0, max-content) 1fr auto; column-gap: 0.5rem; white-space: nowrap }
  .on-shift h1 { padding-right: 0.1rem; overflow-x: clip; text-overflow: ellipsis }
  .on-shift h1 em, .clock { margin: 0; font-size: 1.3rem }
  .clock { justify-self: start; padding: 0.1rem 0.4rem; color: var(--white); background: var(--ink); border-radius: var(--radius) }
  .clock.nearly-up { color: var(--white); background: var(--vermilion) }
  .job { display: grid; align-content: start; margin: 0.1rem 0; min-width: 0; white-space: normal }
  .progress { font-size: 0.88rem }
}

/* On most phones the longest news still takes only two lines, and a card's four buttons one. */
@media (max-width: 25rem) {
  .news, .room-for-news { font-size: 0.8rem }
  .result footer { gap: 0.25rem }
  .result button { padding-inline: 0.15rem; font-size: 0.88rem }
}

/* The narrowest phones need room for overtime's clock. */
@media (max-width: 22rem) {
  .on-shift h1 em, .on-shift .score strong, .clock { font-size: 1.1rem }
}

/* A phone on its side has the bars next to the picture. */
@media (max-height: 36rem) and (min-aspect-ratio: 3/2) and (min-width: 35rem) {
  main { grid-template: "stage report" 1fr "stage tray" auto "stage controls" auto / minmax(11rem, 1fr) minmax(0, 24rem) }
}

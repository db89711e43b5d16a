@import "stet/look";

@palette { color: #5cd6ff; gray: cool }

/* The first four colors are the same as the canvas's inks, in src/paint/brush.stet. */
:root {
  --real: rgb(255 205 92);
  --own: rgb(190 150 255);
  --guess: rgb(92 214 255);
  --parting: rgb(255 106 170);
  --night: #070918;
  --panel: #0e1229;
  --raised: #171c3b;
  --edge: #2a3160;
  --dim: #a3acd6;
  --header-height: 3.25rem;
  --panel-width: 21rem;
  --radius: 10px;
  --background: var(--night);
  --card: var(--panel);
  --popover: var(--panel);
  --muted: var(--raised);
  --secondary: var(--raised);
  --accent: var(--edge);
  --border: var(--edge);
}

body { background: var(--night) }

/* The frame */

.game { display: grid; grid-template: auto minmax(0, 1fr) / minmax(0, 1fr); height: 100dvh }

.game > header {
  display: flex;
  align-items: center;
  gap: 0.5rem 1.5rem;
  min-height: var(--header-height);
  padding: 0 1.25rem;
  border-bottom: 1px solid var(--edge);
  background: var(--panel);
}

h1 { margin: 0 auto 0 0; font-size: 1.15rem; font-weight: 400; white-space: nowrap }
h1 em { color: var(--real); font-style: normal; font-weight: 700 }

.tools { display: flex }

main { display: grid; grid-template: minmax(0, 1fr) / minmax(0, 1fr) var(--panel-width) }

.stage {
  position: relative;

  /* The rim of a planet, and two faint nebulas. */
  background:
    radial-gradient(90% 60% at 18% 154%, #060b22 88%, #0f2c5c 97.5%, #6fb4f080 99.7%, #3f8cff30 100.4%, transparent 112%),
    radial-gradient(60% 55% at 85% 8%, #2b17558c, transparent),
    radial-gradient(55% 60% at 12% 100%, #0b3a5a80, transparent),
    var(--night);
}

.stage canvas { position: absolute; inset: 0; width: 100%; height: 100% }

.panel {
  display: flex;
  flex-direction: column;
  gap: 1rem;
  padding: 1.25rem;
  overflow-y: auto;
  border-left: 1px solid var(--edge);
  background: var(--panel);
}

.panel > * { flex: none }
.panel :is(h2, p) { margin: 0 }
.panel h2 { font-size: 1.4rem }

.eyebrow {
  color: var(--dim);
  font-size: 0.75rem;
  font-weight: 600;
  letter-spacing: 0.12em;
  text-transform: uppercase;
}

/* A gold button is about the machine's balls, a violet one the player's, and a blue one the guess. */

.hit, .lock { min-height: 2.9rem; border: 0; color: var(--night); font-size: 1rem; font-weight: 700 }
.hit { background: var(--real) }
.hit.own { background: var(--own) }
.lock { background: var(--guess) }
:is(.hit, .lock):hover:enabled { filter: brightness(1.1) }
:is(.hit, .lock):disabled { background: var(--raised); color: var(--dim); opacity: 0.7 }

.second { border: 1px solid var(--own); background: none; color: var(--own); font-weight: 700 }
.second:hover:enabled { background: var(--raised) }
.second:disabled { border-color: var(--edge); color: var(--dim); opacity: 0.7 }

.onward { margin-top: auto }

/* The first screen */

.lessons { display: grid; gap: 0.5rem; margin: 0; padding: 0; list-style: none; counter-reset: lesson }

.lessons li {
  margin: 0;
  padding: 0.7rem 0.9rem;
  border: 1px solid transparent;
  border-radius: var(--radius);
  color: var(--dim);
  transition: background 0.4s, border-color 0.4s, color 0.4s;
}

.lessons .current { border-color: var(--edge); background: var(--raised); color: var(--foreground) }
.lessons b { display: block; color: var(--real); font-size: 1.05rem }
.lessons b::before { counter-increment: lesson; content: counter(lesson) ". " }

/* Guessing */

#task { outline: 0 }

/* It has room for its longest text, so that the sliders below it never move. */
.advice { display: flex; align-items: center; min-height: 3lh; color: #dde2fb }

/* This keeps its row while it's empty, for the same reason. */
.panel .rings { min-height: 1lh; margin-block: -0.4rem; color: var(--guess); font-weight: 600 }

.volleys { display: grid; gap: 0.5rem }
.volleys p { display: flex; align-items: center; gap: 0.4rem; color: var(--dim); font-size: 0.875rem }
.pip { width: 0.7rem; height: 0.7rem; border-radius: 50%; background: var(--real); box-shadow: 0 0 8px var(--real) }
.pip.spent { background: var(--edge); box-shadow: none }
.pip:last-of-type { margin-right: 0.3rem }

canvas.editable { cursor: crosshair; touch-action: none }
canvas.editable.grabbable { cursor: grab }
canvas.editable.grabbable:active { cursor: grabbing }

.markers { display: grid; gap: 0.5rem; margin: 0; padding: 0; list-style: none }

.markers li {
  display: grid;
  grid-template-columns: auto 1fr 3.4rem;
  align-items: center;
  gap: 0 0.7rem;
  min-height: 4.4rem;
  margin: 0;
  padding: 0.4rem 0.6rem 0.5rem 0.7rem;
  border: 1px solid var(--edge);
  border-radius: var(--radius);
  background: var(--raised);
  font-size: 0.875rem;
  font-variant-numeric: tabular-nums;
}

.markers li.selected { border-color: var(--guess) }
.markers .place { color: var(--dim) }
.markers .weight { text-align: right; font-weight: 600 }
.markers .icon { justify-self: end }
.markers input { width: 100%; margin: 0; accent-color: var(--guess) }
.markers li.unplaced { display: flex; padding: 0; border-style: dashed; background: none }

.unplaced button {
  display: flex;
  flex: 1;
  align-self: stretch;
  align-items: center;
  justify-content: center;
  gap: 0.4rem;
  color: var(--dim);
}

.letter {
  display: grid;
  grid-row: span 2;
  place-items: center;
  width: 1.9rem;
  height: 1.9rem;
  border: 2px solid var(--guess);
  border-radius: 50%;
  color: var(--guess);
  font-weight: 700;
}

.aim { display: grid; gap: 0.75rem }
.setting { display: grid; grid-template-columns: auto 1fr auto; align-items: center; gap: 0.2rem 0.5rem }
.setting p { display: flex; grid-column: 1 / -1; justify-content: space-between; color: var(--dim); font-size: 0.875rem }
.setting b { color: var(--foreground); font-variant-numeric: tabular-nums }
.setting button { border: 1px solid var(--edge); background: var(--raised); touch-action: manipulation }
.setting input { width: 100%; margin: 0 }

.own-balls { margin: 0; padding: 0; color: var(--dim); font-size: 0.8rem; list-style: none }
.own-balls li { margin: 0 }
.own-balls b { color: var(--own) }
.own-balls b::before { content: "◆ " / "" }

/* Reviewing */

.verdict { outline: 0 }
.verdict h2 { color: var(--grade); font-size: 2rem; line-height: 1.2 }
.verdict .points { color: var(--foreground) }
.grade-hole_in_one, .grade-eagle { --grade: var(--real) }
.grade-birdie { --grade: #60e8b0 }
.grade-par { --grade: #e6eaff }
.grade-bogey, .grade-double_bogey { --grade: var(--parting) }

.pairs li { grid-template-columns: auto 1fr auto; min-height: 0; padding-block: 0.45rem }
.earned { display: grid; grid-row: span 2; justify-items: end; font-size: 1.2rem; font-weight: 700; line-height: 1.1 }
.earned small { color: var(--dim); font-size: 0.7rem; font-weight: 400 }

.replay { display: flex; align-items: center; gap: 0.75rem }
.replay button { border: 1px solid var(--edge); background: var(--raised) }
.replay input { flex: 1; min-width: 0 }

.panel .legend { display: flex; justify-content: space-between; margin-top: -0.4rem; color: var(--dim); font-size: 0.8rem }
.legend span { display: flex; align-items: center; gap: 0.4rem }
.legend span::before { content: ""; width: 1.3rem; border-top: 2px solid var(--real) }
.legend .guessed::before { border-top: 2px dashed var(--guess) }
.legend .parting::before { width: 0; border: 0.3rem solid var(--parting); border-radius: 50% }

.shots { display: grid; grid-template-columns: 1fr 1fr; gap: 0.35rem }

.shots button {
  padding: 0.35rem 0.6rem;
  border: 1px solid var(--edge);
  border-radius: 7px;
  color: #60e8b0;
  font-size: 0.8rem;
  text-align: left;
}

.shots .parted { color: #ff9cc6 }
.shots b { margin-right: 0.2rem; color: var(--real) }
.shots .own b { display: block; color: var(--own) }
.panel:has(.shots .own) { gap: 0.75rem }
.shots [aria-pressed="true"] { border-color: var(--real); background: var(--raised) }

/* The scorecard */

.strip { display: flex; align-items: center; gap: 0.3rem; width: auto; font-size: 0.8rem }

.strip .hole {
  display: grid;
  place-items: center;
  width: 1.8rem;
  height: 1.8rem;
  border: 1px solid var(--edge);
  border-radius: 50%;
  color: var(--dim);
}

.strip .current { border: 2px solid var(--foreground); color: var(--foreground) }
.strip .played { border: 0; background: var(--grade); color: var(--night); font-weight: 700 }
.strip .total { min-width: 2.4rem; font-size: 1.15rem; text-align: center }
.result { color: var(--grade) }

dialog.notice { width: min(26rem, 100vw - 1rem) }
.notice > header { display: flex; flex-wrap: nowrap; align-items: start; justify-content: space-between; margin-bottom: 0.75rem }
.notice > header :is(h2, p) { margin: 0 }
.notice > header h2 { font-size: clamp(1.1rem, 5.5vw, 1.5rem) }
.notice > header button { flex: none }
.notice :is(td, th):last-child { padding-left: 1rem }

/* The help */

dialog.notice:has(.grades) { width: min(40rem, 100vw - 1rem) }
.notice > p { margin: 0.6rem 0; color: #dde2fb }
.notice h3 { margin: 1.1rem 0 0.4rem }
.grades { display: grid; grid-template-columns: repeat(auto-fit, minmax(11rem, 1fr)); margin: 0; padding: 0; list-style: none }
.grades li { margin: 0; color: var(--dim) }
.notice dl.shortcuts { display: block; columns: 15rem; column-gap: 2rem }

/* Messages lie over the stage, and never the panel. Ours are at its top, and Stet's at its foot. */

.toasts, #notices { max-width: calc(100vw - var(--panel-width) - 1rem); overflow-wrap: anywhere }
.toasts { --toasts-inset: calc(var(--header-height) + 0.5rem) auto auto 0.5rem; width: 28rem }
.toast kbd { display: none }
#notices { inset: auto auto 0.5rem 0.5rem; margin: 0 }

/* A phone on its side has little height, so the range gets what it can. */
@media (max-height: 32rem) {
  :root { --header-height: 2.5rem; --panel-width: 19rem }
  .panel { gap: 0.6rem; padding: 0.75rem }
}

/* On a tall screen the panel goes below the range, and scrolls under it. */
@media (max-aspect-ratio: 1), (max-width: 36rem) {
  /* The header and the controls take 19rem, which the range gives up unless it's already small. */
  :root { --stage: min(140vw, 64svh, max(100svh - 19rem, 22rem)); --panel-width: 0rem }
  .game { height: auto; min-height: 100dvh }
  .game > header { flex-wrap: wrap; row-gap: 0.1rem; padding: 0.15rem 0.75rem 0.25rem; column-gap: 0.25rem }
  .tools button { height: 2rem; min-height: 0 }
  main { display: flex; flex-direction: column }
  .stage { position: sticky; top: 0; z-index: 1; height: var(--stage); border-bottom: 1px solid var(--edge) }
  .panel { flex: 1; gap: 0.75rem; padding: 0.75rem; overflow: visible; border: 0 }
  .panel * { scroll-margin-top: calc(var(--stage) + 4rem) }
  .panel h2 { font-size: 1.2rem }
  .advice { min-height: 2lh; font-size: 0.8rem }
  .strip { order: 1; flex-basis: 100%; justify-content: space-between; gap: 0 }
  .strip .hole { width: 1.55rem; height: 1.55rem; font-size: 0.75rem }

  /* Each control gets one row, as does the rings' count, and the rest that's read goes after them. */
  .panel:has(#task) { gap: 0.2rem; padding-top: 0.2rem }
  #task { display: flex; align-items: baseline; justify-content: space-between }
  #task h2 { font-size: 1rem; line-height: 1.2 }
  #task ~ :is(.advice, .own-balls) { order: 1 }
  .panel .rings { margin-block: -0.1rem; font-size: 0.8rem; line-height: 1rem }
  .volleys { grid-template-columns: 1fr 1fr auto; gap: 0.35rem }
  .volleys button, .lock { height: auto; min-height: 2.4rem; margin: 0; padding: 0 0.3rem; font-size: 0.875rem; line-height: 1.1; white-space: normal }
  .volleys svg { display: none }
  .volleys p { flex-wrap: wrap; place-content: center; gap: 0.2rem 0.3rem; width: 5.4rem; font-size: 0.8rem; white-space: nowrap }
  .pip:last-of-type { margin: 0 }
  .markers:not(.pairs), .aim { gap: 0.2rem }
  .markers:not(.pairs) li { grid-template-columns: auto 4.6rem 1fr 3rem auto; gap: 0.3rem; min-height: 2.1rem; padding: 0 0 0 0.3rem }
  .markers:not(.pairs) .letter { grid-row: auto; width: 1.6rem; height: 1.6rem }
  .markers:not(.pairs) .place { font-size: 0.75rem; line-height: 1.15 }
  .markers .icon { order: 1; min-height: 0; height: 2rem }
  .unplaced button { min-height: 0 }
  .setting { grid-template-columns: 4.2rem auto 1fr auto }
  .setting p { flex-direction: column; grid-column: auto; line-height: 1.2 }
  .setting button { width: 2.6rem; height: 2.4rem; min-height: 0 }

  /* Messages go below the header's two rows if there's room, and stop short of a dialog's Close. */
  .toasts { --toasts-inset: clamp(0.5rem, var(--stage) - 16rem, 5.25rem) auto auto 0.5rem }
  .notice ~ .toasts, .notice .toasts { max-width: min(100vw - 5.5rem, 50vw + 8.5rem) }
  #notices { bottom: calc(100% - var(--stage) + 0.5rem) }
}

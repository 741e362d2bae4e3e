@import "stet/look";
@palette { color: #4a7fd6 }

:root { --font-heading: "Iowan Old Style", Palatino, Georgia, serif; --radius: 12px; --veil: rgb(18 28 66 / 0.68); }
html, body { margin: 0; height: 100%; overflow: hidden; background: #1f2562; }

canvas { position: fixed; inset: 0; width: 100%; height: 100%; touch-action: none; cursor: crosshair; }
canvas:focus-visible { outline-offset: -3px; }
canvas.using-look { cursor: grab; }
.alert { position: fixed; margin: 1rem; }

header {
  position: fixed; top: 0.75rem; left: 0.75rem; padding: 0.5rem 0.9rem 0.6rem; pointer-events: none;
  border-radius: var(--radius); background: var(--veil); color: white;
}
header h1 { margin: 0; font-size: clamp(1.25rem, 2.2vw, 1.7rem); font-weight: 600; line-height: 1.15; }
header p, header dl, header dd { margin: 0; }
.clock, .tally { font-variant-numeric: tabular-nums; }
.clock { font-weight: 600; }
.tally { display: flex; flex-wrap: wrap; gap: 0 0.9rem; font-size: 0.9rem; }
.tally div { display: flex; flex-direction: row-reverse; gap: 0.3em; }
.tally dt, .tally dd { color: inherit; font-size: inherit; font-weight: 400; }
.tally dd { font-weight: 700; }
header .legend { display: flex; align-items: center; gap: 0.5em; font-size: 0.9rem; }
.legend span {
  width: 5.5rem; height: 0.5rem; border-radius: 1rem; box-shadow: 0 0 0 1px white;
  background: linear-gradient(90deg, #3b4fd8, #12a5b8, #58b947, #ffa61e, #e8263c);
}

/* On a wide window the buttons sit in the sky, where they hide nobody. */
footer {
  position: fixed; top: 0.75rem; right: 0.75rem; max-width: calc(100% - 25rem); pointer-events: none;
  display: flex; flex-direction: column-reverse; align-items: end; gap: 0.4rem;
}
.buttons { display: flex; flex-wrap: wrap; justify-content: end; gap: 0.5rem; }
.segmented { pointer-events: auto; }
.segmented, .hint { background: var(--veil); color: white; }
.segmented button { color: #dbe5ff; }
.segmented button[aria-pressed="true"] { background: white; color: #12204d; }
.hint { margin: 0; padding: 0.15rem 0.75rem; border-radius: 1rem; font-size: 0.85rem; text-align: center; }
.notice {
  display: flex; align-items: center; gap: 0.75rem; box-sizing: border-box; max-width: 28rem; margin: 0; padding: 0.5rem 0.9rem;
  border-radius: var(--radius); background: #ffe9b8; color: #3d2a00; font-size: 0.9rem; pointer-events: auto;
}
.notice button { flex: none; }
.toasts { --toasts-inset: auto 0.75rem 4.5rem auto; }
.zoom { position: fixed; right: 0; bottom: 0; width: 10rem; height: 0; }

.zoom button { background: var(--veil); color: white; }

aside {
  position: fixed; left: 0.75rem; bottom: 0.75rem; box-sizing: border-box; width: 22rem;
  padding: 0.6rem 0.9rem; border-radius: var(--radius); background: rgb(18 28 66 / 0.88); color: white;
}
aside h2, aside p { margin: 0; }
aside small, .inheritance { color: #c9d6f7; font-size: 0.8rem; }
aside .inheritance { min-height: 2.4rem; line-height: 1.2rem; }
.opinions { position: relative; display: flex; align-items: end; gap: 2px; height: 4rem; margin: 0.5rem 3.9rem 0.25rem 0; }
.opinions span { flex: 1; border-radius: 2px 2px 0 0; transition: height 0.3s; }
.run-dared { background: #7fd0ff; }
.run-feared { background: #5d6790; }
.run-chosen { background: #ffc94d; }
.nerve { position: absolute; left: 0; right: 0; border-top: 1px dashed white; transition: bottom 0.3s; }
.nerve b { position: absolute; left: calc(100% + 0.4rem); top: -0.7em; font-size: 0.75rem; white-space: nowrap; }

@media (max-width: 860px) {
  footer { inset: auto 0.5rem 0.75rem; max-width: none; flex-direction: column; align-items: center; }
  .buttons { justify-content: center; }
  .zoom { bottom: calc(100% - 4rem); }
  aside { top: 0.75rem; bottom: auto; width: min(23rem, 100% - 1.5rem); }
  .toasts { --toasts-inset: 15rem 0.75rem auto auto; }
  main:has(aside) header { display: none; }
}

/* Five tools only fit across a phone with each one's picture above its name. */
@media (max-width: 500px) {
  header { box-sizing: border-box; max-width: calc(100% - 1.5rem); }
  .toasts { --toasts-inset: 16.25rem 0.75rem auto auto; }
  .segmented[aria-label="Tool"] button { flex-direction: column; gap: 0; width: 3.6rem; height: auto; padding: 0.3rem 0 0.15rem; font-size: 0.85rem; }
}

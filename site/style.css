@import "stet/look";

@palette { color: #ff9a2e; gray: warm }

:root { --choke: #4ff0ff; --font-size: 14px; --radius: 6px; --font-heading: Georgia, "Times New Roman", serif; }
body { margin: 0; background: #12100e; }

main { display: grid; grid-template-columns: minmax(0, 1fr) 21rem; height: 100dvh; background: #12100e; }

/* The mold is as large as it can be while it keeps the grid's shape, with the timeline under it. */
.picture-area { --timeline-height: 44px; container-type: size; display: grid; place-content: center; margin: 0.75rem 0 0 0.75rem; }
.viewer { position: relative; width: min(100cqw, (100cqh - var(--timeline-height)) * 4 / 3); aspect-ratio: 4 / 3; }
.timeline { display: flex; align-items: center; gap: 0.75rem; height: var(--timeline-height); padding-inline: 0.75rem; contain: inline-size; }
.timeline input { flex: 1; min-width: 0; height: 100%; margin: 0; touch-action: none; }
.timeline span { min-width: 10ch; text-align: right; white-space: nowrap; font-variant-numeric: tabular-nums; }
canvas { position: absolute; width: 100%; height: 100%; border-radius: 6px; touch-action: none; cursor: crosshair; }
.key-hint { display: none; position: absolute; inset: auto 0 0; margin: 0; padding: 0.3rem; text-align: center; background: #12100ecc; pointer-events: none; }
canvas:focus-visible + .key-hint { display: block; }
.no-gpu { position: absolute; inset: 0; display: grid; place-items: center; }

aside { display: flex; flex-direction: column; gap: 0.9rem; padding: 1.1rem; overflow-y: auto; }
aside h1 { margin: 0 0 0.25rem; font-size: 1.45rem; font-weight: 400; }
aside p { margin: 0; }

aside > header { display: grid; grid-template-columns: 1fr auto; align-items: center; column-gap: 0.75rem; }
aside > header h1 { grid-column: span 2; }
.by-hand textarea { height: 8lh; field-sizing: fixed; resize: none; word-break: break-all; }

aside > footer { display: flex; align-items: center; justify-content: space-between; margin-top: auto; }

/* A toast leaves the tour's switch in view. */
.toasts { --toasts-inset: auto 1rem 3.25rem auto; }

.choices { display: grid; grid-template-columns: repeat(3, 1fr); gap: 0.3rem; }
.choices button { padding-inline: 0.3rem; }
button[aria-pressed="true"] { box-shadow: inset 0 0 0 1.5px #ff9a2e; background: #ff9a2e2e; }

.keeping { display: flex; align-items: center; justify-content: space-between; gap: 0.75rem; }
.keeping button { flex: none; }

.swatch { flex: none; width: 0.8rem; height: 0.8rem; border-radius: 50%; }
.swatch-casting { border: 2px solid #b4bcc4; background: #3a3e42; }
.swatch-feeder { border: 2px solid #f0b23c; background: #59431a; }
.swatch-insulation { background: #b8b0a0; }
.swatch-chill { border-radius: 2px; background: #6288ac; }
.swatch-eraser { border: 1px dashed #9a8f84; }

.brush-size { display: flex; white-space: nowrap; align-items: center; gap: 0.75rem; margin: 0.5rem 0 0.2rem; }
.brush-size input { flex: 1; }
.tool-hint { min-height: 2lh; }

.pouring { display: flex; gap: 0.3rem; }
.pouring .primary { flex: 1; }

.verdict { display: grid; gap: 0.35rem; justify-items: start; padding: 0.7rem 0.8rem; border-radius: 6px; background: #1f1b18; }
.verdict h2 { margin: 0; font: 1.25rem var(--font-heading); }
.verdict h2 + p { min-height: 2lh; }
.verdict-good h2 { color: #7fdca4; }
.verdict-bad h2 { color: #ff7f96; }

.causes h2 { margin: 0 0 0.3rem; font: 1.05rem var(--font-heading); }
.causes ol { display: grid; gap: 0.3rem; margin: 0; padding: 0; list-style: none; }
.causes li { margin: 0; }
.causes button { display: grid; grid-template-columns: auto 1fr; gap: 0 0.6rem; width: 100%; padding: 0.45rem 0.6rem; border-radius: 6px; background: #1f1b18; text-align: left; }
.causes button:hover { background: #2c2824; }
.causes button[aria-current="true"] { box-shadow: inset 0 0 0 1.5px var(--choke); }
.causes .tag { grid-row: span 3; align-self: start; }
.tag { display: grid; place-items: center; width: 1.35rem; aspect-ratio: 1; border-radius: 3px; background: var(--choke); color: #04161c; font-size: 0.85rem; font-weight: 700; line-height: 1; }

.gauge { height: 0.4rem; border-radius: 1rem; overflow: hidden; background: #2c2824; }
.gauge.is-poured { background: #ffb53c; }
.gauge div { height: 100%; background: #4f86a0; }
.ledger dl { display: grid; grid-template-columns: repeat(3, 1fr); gap: 0.4rem; margin: 0.5rem 0 0; }
.ledger dt { font-size: 0.8rem; color: var(--muted-foreground); }
.ledger dd { margin: 0; font-variant-numeric: tabular-nums; }

/* A label shrinks to stay inside its berth, and a line runs from under it to its pocket. */
.leaders, .chokes, .chokes svg { position: absolute; inset: 0; width: 100%; height: 100%; pointer-events: none; }
.leaders line { stroke: #ffd9e0; vector-effect: non-scaling-stroke; }
.berth { position: absolute; container-type: size; display: flex; align-items: center; justify-content: center; pointer-events: none; }
.hollow-label {
  display: flex; align-items: center; box-sizing: border-box; overflow: hidden;
  max-width: 100%; height: min(1.35rem, 92cqh); padding: 0 0.4em;
  border: 1px solid #ff7f96; border-radius: 1rem; background: #1a0a10; color: #ffd9e0;
  font-size: min(0.8rem, 10.3cqw); line-height: 1; white-space: nowrap;
}

/* A choke is a blue diamond, which nothing else in the picture is. Her chosen one is ringed. */
.chokes { overflow: hidden; }
.chokes svg { filter: drop-shadow(0 0 1px #000); }
.chokes line { stroke: var(--choke); stroke-width: 1.5; vector-effect: non-scaling-stroke; }
.chokes .tag, .choke { position: absolute; translate: -50% -50%; pointer-events: none; }
.chokes .tag { font-size: 0.75rem; box-shadow: 0 0 0 1px #000; }
.choke { box-sizing: border-box; width: max(11px, 1.6%); aspect-ratio: 1; rotate: 45deg; border: 2px solid var(--choke); box-shadow: 0 0 0 1px #000, inset 0 0 0 1px #000; }
.choke.is-singled-out::after { content: ""; position: absolute; inset: -200%; border: 2px solid var(--choke); border-radius: 50%; box-shadow: 0 0 0 1px #000, inset 0 0 0 1px #000; }

@media (prefers-reduced-motion: no-preference) {
  .choke.is-singled-out::after { animation: close-in 0.7s ease-out 3; }
  @keyframes close-in { from { scale: 2.5; opacity: 0; } }
}

@media (orientation: portrait) {
  main { display: block; height: auto; }
  .picture-area { container-type: normal; display: block; position: sticky; top: 0; z-index: 1; margin: 0; background: #12100e; }
  .viewer { width: 100%; }
}

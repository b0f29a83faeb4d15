@import "stet/look";

/* The indigo of a fire brigade's coat, on warm paper. */
@palette { color: #24407a; gray: warm }

:root {
  --font-sans: system-ui, "BIZ UDPGothic", "Hiragino Sans", "Yu Gothic UI", "Noto Sans JP", sans-serif;
  --desk: light-dark(#f6f2ea, #11100e);
  --signal: #e8590c;
  --road: light-dark(#434a59, #596173);
  --pavement: light-dark(#ddd7c9, #33363f);
  --wall: light-dark(#e9e4d8, #2b2d35);
}

html, body { background: var(--desk) }

.app { max-width: 78rem; margin-inline: auto; padding: 0 clamp(0.75rem, 3vw, 2rem) 4rem }

.masthead { display: flex; align-items: center; justify-content: space-between; gap: 1rem; padding-block: 1.1rem }
.masthead h1 { display: flex; align-items: center; gap: 0.6rem; margin: 0; font-size: 1.15rem }
.masthead h1 svg { box-sizing: content-box; flex: none; padding: 0.4rem; border-radius: 0.5rem; background: var(--signal); color: white }

h2 { font-size: 1.3rem }
h3 { font-size: 1rem }

.hint { display: flex; gap: 0.5rem; align-items: center; font-size: 0.9rem }
.hint svg { flex: none }

.sections { display: grid; grid-template-columns: minmax(0, 1fr); gap: 2.25rem }
.tiles { display: grid; grid-template-columns: repeat(auto-fill, minmax(min(21rem, 100%), 1fr)); gap: 1rem }
.not-kept { margin-bottom: 1rem }
.strong { font-weight: 650 }
.onward { display: flex; justify-content: end; margin-top: 1.5rem }

/* The steps, which read from left to right like a production line. */
.steps { display: grid; grid-auto-flow: column; grid-auto-columns: minmax(0, 1fr); gap: 0.5rem; margin-bottom: 1.75rem; padding: 3px; margin-inline: -3px; border: 0; box-shadow: none }
.steps [role=tab] {
  display: grid;
  grid-template-columns: auto minmax(0, 1fr);
  gap: 0 0.65rem;
  align-content: center;
  height: auto;
  min-height: 3.75rem;
  padding: 0.5rem 0.8rem;
  border: 1px solid var(--border);
  border-radius: 0.75rem;
  background: var(--card);
  box-shadow: none;
  color: var(--foreground);
  line-height: 1.3;
  text-align: start;
  white-space: normal;
}
.steps [role=tab]:hover { border-color: var(--primary) }
.steps [role=tab][aria-selected=true] { border-color: var(--primary); background: var(--primary); color: var(--primary-foreground) }
.step-number { display: grid; grid-row: 1 / span 2; place-items: center; width: 1.8rem; height: 1.8rem; border: 1.5px solid; border-radius: 50%; font-weight: 700; opacity: 0.75 }
.step-name { font-weight: 700 }
.step-name:last-child { grid-row: 1 / span 2 }
.step-result { font-weight: 400; color: var(--muted-foreground) }
.step-result.warning { font-weight: 700; color: light-dark(#b8430a, #ffa366) }
[aria-selected=true] .step-result { color: inherit }

@media (width < 50rem) {
  .steps { grid-auto-columns: auto; gap: 0.25rem }
  .steps [role=tab] { display: flex; flex-direction: column; justify-content: start; gap: 0.15rem; padding: 0.5rem 0.25rem; font-size: 0.7rem; text-align: center }
  .step-number { width: 1.4rem; height: 1.4rem }
  .step-result { font-size: 0.65rem }
}

/* A color for each round. All are dark enough for white text. */
.round-1 { --round: #2463b8 }
.round-2 { --round: #c4500b }
.round-3 { --round: #1b7f5c }
.round-4 { --round: #9340a8 }
.round-5 { --round: #8a6a00 }
.round-6 { --round: #0b7a94 }
.round-7 { --round: #c2336b }
.round-8 { --round: #56741c }

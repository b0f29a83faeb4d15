@import "stet/look";

/* The indigo of a fire brigade's coat, on warm paper. */
@palette { color: #24407a; gray: warm }

:root {
  --font-sans: system-ui, "BIZ UDPGothic", "Hiragino Sans", "Yu Gothic UI", "Noto Sans JP", sans-serif;
  --desk: light-dark(#f6f2ea, #16171b);
  --signal: #e8590c;
}

body { background: var(--desk) }

.app { max-width: 78rem; margin-inline: auto; padding: 0 clamp(0.75rem, 3vw, 2rem) 4rem }

.masthead { display: flex; align-items: center; justify-content: space-between; gap: 1rem; padding-block: 1.1rem }
.masthead h1 { display: flex; align-items: center; gap: 0.6rem; margin: 0; font-size: 1.15rem }
.masthead h1 svg { box-sizing: content-box; flex: none; padding: 0.4rem; border-radius: 0.5rem; background: var(--signal); color: white }

h2 { font-size: 1.3rem }
h3 { font-size: 1rem }

.hint { display: flex; gap: 0.5rem; align-items: center; font-size: 0.9rem }
.hint svg { flex: none }

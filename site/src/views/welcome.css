.welcome { display: grid; grid-template-columns: minmax(0, 1fr) minmax(0, 1fr); gap: 1.5rem 3.5rem; align-items: center; margin-block: 0.75rem 2.25rem }

@media (width < 56rem) {
  .welcome { grid-template-columns: minmax(0, 1fr) }
}

@media print {
  .welcome { display: none }
}

.words { display: grid; justify-items: start; gap: 1.1rem }
.words h2 { margin: 0; color: light-dark(var(--primary), var(--foreground)); font-size: clamp(1.8rem, 4vw, 2.9rem); font-weight: 800; line-height: 1.15; text-wrap: balance; word-break: auto-phrase }
.words p { margin: 0; font-size: 1.1rem }
.words button { height: auto; padding: 0.65rem 1.1rem; font-size: 1.05rem }

.picture { display: grid; gap: 1.25rem }
.spellings { display: flex; flex-wrap: wrap; align-items: center; justify-content: center; gap: 0.5rem }
.spellings :is(span, b) { padding: 0.25rem 0.65rem; border: 1px solid var(--border); border-radius: 0.4rem; background: var(--card) }
.spellings span:nth-child(odd) { rotate: -2.5deg }
.spellings span:nth-child(even) { rotate: 2deg }
.spellings b { border-color: var(--signal); box-shadow: 0 0 0 1px var(--signal); font-size: 1.2em }

@media (width < 30rem) {
  .spellings { gap: 0.3rem; font-size: 0.75rem }
  .spellings :is(span, b) { padding-inline: 0.4rem }
}

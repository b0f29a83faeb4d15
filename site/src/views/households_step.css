ul { margin: 0; padding: 0; list-style: none }
p { margin: 0 }

.repeats { display: grid; grid-template-columns: repeat(auto-fill, minmax(min(26rem, 100%), 1fr)); gap: 1rem }
.repeats:empty { display: none }
.repeat { padding: 0.8rem 1.1rem }
.repeat li { color: var(--muted-foreground) }
.repeat .line { display: inline-block; min-width: 2.2em; font-size: 0.85em; font-variant-numeric: tabular-nums }
.repeat p { margin-top: 0.5rem; padding-top: 0.5rem; border-top: 1px dashed var(--border) }
.repeat p::before { content: "↳" / ""; display: inline-block; width: 1.87em; color: var(--signal) }

.tiles { grid-template-columns: repeat(auto-fit, minmax(min(16rem, 100%), 1fr)) }
.notes { display: grid; gap: 0.6rem; align-content: start }
.notes ul { max-height: 11rem; overflow-y: auto }

.printed { display: inline-flex; flex-wrap: wrap; gap: 0.25rem }

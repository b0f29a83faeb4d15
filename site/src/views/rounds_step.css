.planner { display: grid; grid-template-columns: 21.5rem minmax(0, 1fr); gap: 1.25rem; align-items: start }

@media (width < 56rem) {
  .planner { grid-template-columns: minmax(0, 1fr) }
}

.caption { display: flex; flex-wrap: wrap; align-items: center; justify-content: space-between; gap: 0.25rem 0.5rem; width: 100%; font-weight: 400 }
.caption h2 { margin: 0 }

.stepper { display: flex; gap: 0.35rem }
.stepper input { width: 3.5rem; font-size: 1.15rem; font-weight: 700; text-align: center }

.round-list { display: grid; gap: 0.4rem }
.round {
  display: grid;
  grid-template-columns: minmax(0, 1fr);
  gap: 0.25rem;
  padding: 0.55rem 0.9rem;
  border: 1px solid var(--border);
  border-radius: 0.6rem;
  background: var(--card);
}
.round:hover { border-color: var(--round) }
.round[aria-pressed=true] { border-color: var(--round); box-shadow: 0 0 0 1.5px var(--round) }

.group-names { font-size: 0.9rem; font-weight: 400; text-align: start; white-space: normal }

.bar { display: flex; height: 0.6rem; overflow: hidden; border-radius: 0.3rem; background: var(--muted) }
.bar span { background: var(--round); transition: width 0.35s }
.bar .for-help { background: repeating-linear-gradient(135deg, var(--round) 0 2px, transparent 2px 5px) }

.tally { font-size: 0.9rem; text-align: end }

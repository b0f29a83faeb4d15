.area { margin: 0.5rem 0 0; padding-top: 0.75rem; border-top: 1px solid var(--border) }
.street { display: flex; flex-wrap: wrap; align-items: end; gap: 1.75rem 1.5rem }

.block { flex: 1 1 auto; min-width: 0; max-width: 100% }
.block h3 {
  margin: 0;
  padding: 0.25rem 0.75rem;
  border-radius: 0 0 0.5rem 0.5rem;
  background: var(--road);
  color: #fff;
  font-size: 0.78rem;
  font-weight: 600;
}

/* The stripe along the foot of each row is the pavement, on which the building numbers stand. */
.buildings { display: flex; flex-wrap: wrap; align-items: end; row-gap: 0.75rem }
.building { display: grid; flex: 1 0 auto; grid-template-columns: minmax(0.5rem, 1fr) auto minmax(0.5rem, 1fr); max-width: 100% }
.lot { grid-column: 1 / -1; background: var(--pavement); font-size: 0.75rem; font-weight: 700; line-height: 1.5; text-align: center }
.roof, .floors { grid-column: 2 }

.roof { min-height: 0.5rem; margin-inline: -0.15rem; border-radius: 0.25rem 0.25rem 0 0; background: var(--road); color: #fff; font-size: 0.65rem; text-align: center }
.roof span { display: block; max-width: 10rem; margin-inline: auto; padding-inline: 0.3rem; overflow: hidden; white-space: nowrap; text-overflow: ellipsis }
.house .roof { height: 1.05rem; margin-inline: -0.3rem; border-radius: 0; clip-path: polygon(28% 0, 72% 0, 100% 100%, 0 100%) }

.floors { display: flex; flex-direction: column-reverse; gap: 2px; padding: 2px 2px 0; background: var(--wall) }
.floor { display: flex; flex-wrap: wrap; gap: 2px }

.door {
  position: relative;
  display: grid;
  place-content: center;
  width: 2.75rem;
  height: 2.3rem;
  background: var(--round);
  color: #fff;
  line-height: 1.05;
  text-align: center;
  cursor: default;
  transition: background-color 0.35s, opacity 0.2s;
}
.door b { font-size: 0.9rem }
.door small { color: inherit; font-size: 0.62rem }
.door.faded { opacity: 0.18 }

.help-mark { display: inline-grid; place-items: center; width: 1.05rem; height: 1.05rem; border-radius: 50%; background: #fff; color: #d6223b; box-shadow: 0 0 0 1px #0003 }
.help-mark :global(svg) { width: 0.7rem; height: 0.7rem; fill: currentColor }
.door .help-mark { position: absolute; top: 1px; right: 1px; width: 0.95rem; height: 0.95rem }

@media (width < 30rem) {
  .street { zoom: 0.8 }
}

@media (prefers-reduced-motion: reduce) {
  .door { transition: none }
}

.workbench {
  display: grid;
  grid-template-columns: minmax(0, 1fr) 21rem;
  gap: 1.5rem;
  align-items: start;
  --code-min-height: 16rem;
  --code-max-height: 36rem;
}

@media (width < 56rem) {
  .workbench { grid-template-columns: minmax(0, 1fr) }
}

.workbench :global(textarea::placeholder) { white-space: pre-wrap }

.column-list { display: grid; gap: 0.5rem; margin: 0; padding: 0; list-style: none }
.column-list li { display: grid; grid-template-columns: minmax(0, 1fr) 9.5rem; gap: 0.75rem; align-items: center }
.column-list b, .column-list small { display: block; overflow: hidden; white-space: nowrap; text-overflow: ellipsis; line-height: 1.3 }
.only-objects, .withdraws, .about-group { grid-column: 1 / -1; margin: -0.5rem 0 0; color: var(--muted-foreground); font-size: 0.85rem }
.unread { grid-column: 1 / -1; margin: -0.25rem 0 0.25rem; font-size: 0.85rem }
.column-list li:has(.unread) b { white-space: normal; overflow-wrap: anywhere }

.guide { display: block; margin: 0 }
.guide dt { display: flex; flex-wrap: wrap; gap: 0.3rem }
.guide kbd { font: inherit; padding: 0 0.45rem; color: var(--foreground) }
.guide dd { margin: 0.25rem 0 0.8rem; color: var(--muted-foreground); font-size: 0.9rem }
.guide dd:last-child { margin-bottom: 0 }

.place-names { display: grid; gap: 0.4rem }
.place-names :is(h3, p, ul) { margin: 0 }
.place-names p { font-size: 0.9rem }
.place-names ul { padding: 0; list-style: none; overflow-wrap: anywhere }
.place-names small { white-space: nowrap }

@media screen {
  .print-room { display: grid; grid-template-columns: 19rem minmax(0, 1fr); gap: 1.5rem; align-items: start }
  .options { position: sticky; top: 1rem; max-height: calc(100dvh - 2rem); overflow-y: auto }
  .papers { display: grid; justify-content: safe center; gap: 1.5rem; padding: 0.25rem 0.25rem 1.5rem; overflow-x: auto }
}

@media screen and (width < 76rem) {
  .print-room { grid-template-columns: minmax(0, 1fr) }
  .options { position: static; max-height: none }
}

/* A phone shows each page whole, though small. */
@media screen and (width < 54rem) { .papers { zoom: 0.7 } }
@media screen and (width < 38rem) { .papers { zoom: 0.43 } }

@media print {
  .options { display: none }
}

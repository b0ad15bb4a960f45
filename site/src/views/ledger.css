.ledger :global(table) { table-layout: fixed }
.ledger :global(th:last-child) { width: 38% }
.ledger :global(td) { height: auto; padding-block: 0.4rem }
.ledger :global(tr:has(.sunday)) { --row-background: color-mix(in srgb, var(--primary) 5%, var(--background)) }

.months { max-width: 100%; overflow-x: auto }
.months button { padding-inline: 0.55rem }

.day-label { color: var(--muted-foreground) }
.day-label b { display: inline-block; width: 1.3em; text-align: end; color: var(--foreground) }
.sunday, .sunday b { color: var(--primary-text) }

.principal { display: flex; flex-wrap: wrap; align-items: baseline; gap: 0 0.5rem }
.principal .name { margin-inline-start: 0.5rem; font-weight: 600 }
.principal :global(.also) { padding-inline-start: calc(0.7em + 0.5rem) }
.principal small { color: var(--muted-foreground) }
.plain-day .name { font-weight: 400; color: var(--muted-foreground) }

/* A phone has no room for the columns, so whatever gave way goes under what's celebrated. */
@media screen and (max-width: 40rem) {
  .ledger :global(:is(table, tbody)) { display: block; min-width: 0 !important }
  .ledger :global(:is(thead, colgroup)), .kept { display: none }
  .ledger :global(tbody tr) {
    display: grid;
    grid-template-columns: 4.5rem minmax(0, 1fr);
    padding-block: 0.45rem;
    border-bottom: 1px solid var(--border);
  }
  .ledger :global(tbody td) { grid-column: 2; min-width: 0; padding-block: 0; border: 0; background: none; box-shadow: none }
  .ledger :global(tbody td:first-child) { grid-area: 1 / 1 }
  .ledger :global(tbody td:last-child) { grid-area: 1 / 2 }
  .months { display: grid; grid-template-columns: repeat(6, 1fr); width: 100%; height: auto }
}

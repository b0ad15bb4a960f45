.ledger :global(table) { table-layout: fixed }
.ledger :global(th:last-child) { width: 38% }
.ledger :global(td) { height: auto; padding-block: 0.4rem }
.ledger :global(tr:has(.sunday)) { --row-background: color-mix(in srgb, var(--primary) 5%, var(--background)) }

.months { max-width: 100%; overflow-x: auto }
.months button { padding-inline: 0.55rem }

.day-label { color: var(--muted-foreground) }
.day-label b { display: inline-block; width: 1.3em; text-align: end; color: var(--foreground) }
.sunday, .sunday b { color: var(--primary-text) }

.principal { display: flex; flex-wrap: wrap; align-items: baseline; gap: 0 0.5rem }
.principal .name { font-weight: 600 }
.principal small { color: var(--muted-foreground) }
.plain-day .name { font-weight: 400; color: var(--muted-foreground) }

.ranks { gap: 2px; margin-bottom: 1.5rem }
.ranks :global(li) { padding-block: 0.15rem }

.fields {
  display: grid;
  flex: 1;
  grid-template-columns: 1.5rem minmax(7rem, 1fr) 13rem 5.5rem 13rem 4rem 2.2rem;
  align-items: center;
  gap: 0 0.5rem;
}

.fields > * { min-width: 0; width: 100% }
.fields :is(input, select):not(:hover, :focus) { border-color: transparent; background-color: transparent; box-shadow: none }
.fields small { grid-column: 2 / -1; padding: 0 0.7rem 0.25rem; color: var(--muted-foreground) }
.fields small:empty { display: none }

.captions { padding-inline: 2.4rem 0.6rem; margin-bottom: 0.3rem; font-size: 0.85rem; color: var(--muted-foreground) }
.captions span { padding-inline-start: 0.7rem }

.level { text-align: end; color: var(--primary-text); font: 700 1.1rem var(--font-heading) }
.name { font-weight: 600 }
.reach { display: flex; align-items: center }
.reach input { width: 3.2rem; text-align: end; color: inherit }
.places { display: flex; align-items: center }
.places span { display: none }
.places select { width: 4rem }

.guide { --column-width: 12rem; color: var(--muted-foreground) }
.guide b { color: var(--foreground) }

@media (max-width: 75rem) {
  .captions { display: none }
  .fields { grid-template-columns: 1.5rem minmax(0, 1fr) 5.5rem }
  .name { grid-column: span 2 }
  .fields select { grid-column: 2 }
  .places { grid-column: 2 / -1 }
  .places span { display: inline; padding-inline-start: 0.7rem }
}

.verdict { display: grid; grid-template-columns: 4.25rem minmax(0, 1fr); gap: 0.75rem; align-items: baseline }
.verdict > .badge { justify-content: center }
.verdict p { margin: 0 }

.title > :global(*) { margin-inline-end: 0.45rem }
.title small { display: inline-block }
.title small, .reason { color: var(--muted-foreground) }
.reason { font-size: 0.93em }

.trail {
  display: flex;
  flex-wrap: wrap;
  align-items: center;
  gap: 3px;
  margin: 0.4rem 0 0.2rem;
  padding: 0;
  list-style: none;
  font-size: 0.8rem;
  color: var(--moved);
}

.trail li { display: flex; justify-content: center; margin: 0; padding-block: 0.15rem; border-radius: 4px }
.start, .landing { padding-inline: 0.5rem; border: 1px solid var(--moved); white-space: nowrap }
.landing { background: var(--moved); color: var(--background); font-weight: 600 }

.closed {
  width: 1.7rem;
  color: var(--foreground);
  background: color-mix(in srgb, var(--vestment) 28%, transparent);
  text-decoration: line-through;
  cursor: help;
}

@media (max-width: 40rem) {
  .verdict { grid-template-columns: minmax(0, 1fr); justify-items: start; gap: 0.2rem }
  .verdict > div { width: 100% }
}

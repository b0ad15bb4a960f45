progress { width: 10rem }
.count { flex: 1 0 9rem }

.options { display: grid; grid-template-columns: repeat(auto-fill, minmax(min(17rem, 100%), 1fr)); gap: 0.5rem }

.option {
  display: grid;
  align-content: start;
  justify-content: stretch;
  gap: 0.15rem;
  padding: 0.55rem 0.75rem;
  border: 1px solid var(--border);
  border-radius: var(--radius);
  background: var(--card);
  text-align: start;
  white-space: normal;
}

.option:hover { border-color: var(--muted-foreground) }
.option[aria-pressed="true"] { border-color: var(--success); box-shadow: 0 0 0 1px var(--success) }
.option small { display: flex; justify-content: space-between; gap: 0.5rem; color: var(--muted-foreground) }
.option small span { display: flex; align-items: center; gap: 0.2rem; font-weight: 600 }

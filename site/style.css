@import "stet/look";

/* The red of a missal's rubrics. */
@palette { color: #9b2335; gray: warm }

:root {
  --font-heading: "Iowan Old Style", "Palatino Linotype", Palatino, Georgia, "Liberation Serif", serif;
  --radius: 6px;
  --moved: light-dark(#1d4f91, #8fbcff);
}

/* The liturgical colors. White is drawn as gold, so that it shows on paper. */
[data-color="white"] { --vestment: #d9b036 }
[data-color="red"] { --vestment: #cf3a36 }
[data-color="green"] { --vestment: #3f9160 }
[data-color="violet"] { --vestment: #8355b8 }
[data-color="rose"] { --vestment: #e884ab }

h1 { font-size: 2rem }
h2 { font: 700 1.4rem var(--font-heading) }
del { color: var(--muted-foreground) }

.brand { font: 700 1.4rem var(--font-heading) }

.swatch {
  display: inline-block;
  flex: none;
  width: 0.7em;
  height: 0.7em;
  border-radius: 50%;
  background: var(--vestment);
  print-color-adjust: exact;
}

.badge.moved {
  color: var(--moved);
  background: color-mix(in srgb, var(--moved) 12%, transparent);
}

.also { display: block; flex-basis: 100%; font-style: italic }

.year-picker { display: flex; align-items: center; gap: 0.25rem }
.year-picker input { width: 5rem; text-align: center; font: 700 1.25rem var(--font-heading) }

/* A row of a list that's ordered by date. */
.dated {
  display: grid;
  grid-template-columns: auto minmax(0, 1fr) auto;
  align-items: start;
  gap: 1.25rem;
  margin: 0;
  padding-block: 0.9rem;
  border-bottom: 1px solid var(--border);
}

.date-block { display: grid; width: 3rem; margin: 0; text-align: center; line-height: 1.1 }
.date-block small { font: 600 0.68rem var(--font-sans); text-transform: uppercase; letter-spacing: 0.06em; color: var(--muted-foreground) }
.date-block small:first-child { color: var(--primary-text) }
.date-block b { font-size: 1.6rem }

.verdicts { display: grid; gap: 0.5rem; margin: 0; padding: 0; list-style: none }

.waiting {
  min-width: 1.35rem;
  margin-inline-start: auto;
  border-radius: 1rem;
  background: var(--primary);
  color: var(--primary-foreground);
  font-size: 0.72rem;
  font-weight: 600;
  line-height: 1.35rem;
  text-align: center;
}

.alert { max-width: none }
.summary { max-width: none; font: 1.2rem/1.45 var(--font-heading) }

/* A form with one field and its button. */
.one-line { display: flex; flex-flow: row wrap; align-items: end; gap: 0.5rem; max-width: none }
.one-line button { align-self: end }
.one-line label { flex: 1 1 16rem }

@media screen and (max-width: 48rem) {
  h1 { font-size: 1.6rem }
  .summary { font-size: 1.05rem }

  .shell nav a { position: relative }
  .waiting { position: absolute; top: 0; right: 0.2rem; min-width: 1.1rem; line-height: 1.1rem }

  .dated { grid-template-columns: auto minmax(0, 1fr); gap: 0.4rem 0.75rem }
  .dated > button { grid-column: 2; justify-self: end }
}

@media print {
  .shell > header, .year-picker, .heading:has(~ .paper) { display: none }
}

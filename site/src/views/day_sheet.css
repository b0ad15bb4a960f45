.day-sheet { width: min(34rem, 100vw) }
header { display: flex; align-items: center; justify-content: space-between; margin-bottom: 1rem }
h2 { margin: 0 }
h3 { margin-block: 1.5rem 0.5rem }
.verdicts { gap: 1.1rem }
.actions { --gap: 0.4rem }
.actions:has(*), .alert { margin-top: 0.5rem }

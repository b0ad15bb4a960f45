.stack { --gap: 0.5rem }
.question { margin: 0; font: 1.1rem/1.4 var(--font-heading); overflow-wrap: anywhere }
.answered .question { color: var(--muted-foreground) }
.undated { width: 3rem; text-align: center; color: var(--muted-foreground) }

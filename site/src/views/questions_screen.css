.stack { --gap: 0.5rem }
.question, .was-asked { margin: 0; font: 1.1rem/1.4 var(--font-heading); overflow-wrap: anywhere }
.answered .question, .was-asked { color: var(--muted-foreground) }
.answer { margin: 0; overflow-wrap: anywhere }
.undated { width: 3rem; text-align: center; color: var(--muted-foreground) }

.summary { max-width: none; font: 1.2rem/1.45 var(--font-heading) }

.controls { column-gap: 1.25rem }
.paper { font: 0.92rem/1.35 var(--font-heading); color: #1c1814; overflow-wrap: anywhere }

.title { display: block; margin-bottom: 1.25rem; padding-bottom: 0.9rem; border-bottom: 3px double #9b2335; text-align: center }
.title p { margin: 0; max-width: none; font-variant: small-caps; letter-spacing: 0.06em }
.title h2 { margin: 0.2rem 0 0; font-size: 2rem }
.draft { max-width: none; margin-block: 0 1rem; text-align: center; font-style: italic; color: #9b2335 }

h3 {
  margin-block: 1.2rem 0.35rem;
  border-bottom: 1px solid #d8d0c4;
  font: 700 1.15rem var(--font-heading);
  color: #9b2335;
  break-after: avoid;
}

.two-columns { columns: 2 17rem; column-gap: 2rem }
.month { padding-bottom: 1rem; break-inside: avoid }
.month h3 { margin-top: 0 }
.month ol, .appendix { margin: 0; padding: 0; list-style: none }
.month li, .appendix li { display: flex; align-items: baseline; gap: 0.45rem; max-width: none; margin: 0.1rem 0 }
li { break-inside: avoid }
small { display: inline-block; font-style: italic; color: #655d53 }

.day { flex: none; width: 3.1rem }
.appendix .day { width: 5.4rem }
.with-years .day { width: 7.8rem }
.sunday .day { color: #9b2335; font-weight: 700 }
.parish .name { font-weight: 700 }

/* Each question has room below it for the answer. */
.questions { break-before: page }
.questions li { max-width: none; margin-bottom: 1rem; padding-bottom: 4.5rem; border-bottom: 1px solid #d8d0c4; font-size: 1.05rem }

@media screen {
  .paper {
    max-width: 54rem;
    margin-inline: auto;
    padding: clamp(1rem, 5vw, 3.5rem);
    background: white;
    box-shadow: 0 1px 3px #0003, 0 8px 24px #0001;
  }
}

@media print {
  .controls { display: none }
}

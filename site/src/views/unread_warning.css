.stack { --gap: 0.5rem }
p { max-width: none; margin: 0 }

@media print {
  .alert { display: none }
}

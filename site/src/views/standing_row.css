.standing { display: flex; flex-wrap: wrap; align-items: center; gap: 0.4rem 1rem; margin-top: 0.75rem }
.standing > :first-child { flex: 1 1 18rem; min-width: 0; overflow-wrap: anywhere }
.standing p { max-width: none; margin: 0 }
.row { --gap: 0.4rem }

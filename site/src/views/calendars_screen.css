.tools { align-items: end }
.tools label { flex: 0 1 22rem }
.row-link { text-align: start; white-space: normal }

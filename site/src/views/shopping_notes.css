p { margin: 0 }
.total strong { font-size: 1.4rem; font-variant-numeric: tabular-nums }

.fields { display: grid; grid-template-columns: repeat(2, minmax(0, 1fr)); gap: 0.75rem }
.whole { grid-column: 1 / -1 }
input, textarea { width: 100%; background: white }

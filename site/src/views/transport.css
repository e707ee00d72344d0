.transport { display: flex; flex-wrap: wrap; align-items: center; gap: 8px }
.transport button { height: 42px; min-width: 42px }
.play { width: 130px; font-size: 1.05rem; font-weight: 700 }
[role=timer] { margin-inline-start: auto; font-variant-numeric: tabular-nums }

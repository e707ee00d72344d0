.hint, .remedies { display: flex; gap: 6px }
button { flex: 1; height: auto; min-height: 30px; padding: 4px 2px; font-size: 0.82rem; line-height: 1.2 }
small { color: var(--good); font-size: 0.72rem }

.remedies { min-height: 40px }
.remedies button { flex-direction: column; gap: 0 }

.hint-arrow line { stroke: white; stroke-width: 4; stroke-dasharray: 1 9; stroke-linecap: round }
.hint-arrow rect { fill: #ffffff14; stroke: white; stroke-width: 2 }
.hint-arrow path { fill: white }

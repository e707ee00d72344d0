.verdict { display: flex; align-items: baseline; justify-content: space-between }
.verdict span, p { margin: 0; font-size: 0.82rem }
h2 { margin: 0; font-size: 1.3rem; color: var(--brass) }
.has-clunks h2 { color: var(--alarm) }

.misses { flex: 1 1 0; min-height: 22px; margin: 0 -6px; padding: 0; overflow-y: auto; list-style: none; scrollbar-width: thin }
.misses button { display: flex; gap: 4px; width: 100%; min-height: 0; padding: 0 6px; border-radius: 5px; font-size: 0.8rem; line-height: 22px; outline-offset: -2px }
.misses button:hover { background: #ffffff12 }
.misses b { width: 18px }
.misses .muted { margin-inline-start: auto }

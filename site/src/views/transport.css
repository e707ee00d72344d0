.transport { display: flex; flex-wrap: wrap; align-items: center; gap: 8px }
.transport button { height: 42px; min-width: 42px }
.play { flex: 1 1 5.5rem; max-width: 130px; padding-inline: 0; font-size: 1.05rem; font-weight: 700 }

/* Its width is fixed, so that the row wraps alike whatever it says. */
[role=timer] { width: 5.25rem; margin-inline-start: auto; font-size: 0.875rem; text-align: end; white-space: nowrap; font-variant-numeric: tabular-nums }

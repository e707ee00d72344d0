.settings { display: grid; grid-template-columns: var(--settings-columns, 4fr 3fr); gap: 6px; margin-top: 10px }
.stepper, .swing { display: flex; align-items: center; padding: 3px; border-radius: 9px; background: #ffffff0a }
.timing { display: flex; gap: 6px }
.timing .stepper { flex: 1 }
.swing { flex-direction: column; justify-content: center; gap: 1px; padding-inline: 8px; line-height: 1.15; cursor: pointer }
.swing input { margin: 0 }
.stepper div { display: grid; flex: 1; text-align: center; line-height: 1.15 }
b { font-size: 1.05rem; font-variant-numeric: tabular-nums }
small { color: var(--muted-foreground); font-size: 0.72rem }

/* Buttons for fingers are wider, so the tempo and swing need a row to themselves. */
@media (pointer: coarse), (max-width: 350px) {
  .settings { grid-template-columns: var(--settings-columns, 1fr 1fr) }
  .timing, .settings > :last-child { grid-column: 1 / -1 }
}

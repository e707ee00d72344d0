.settings { display: grid; grid-template-columns: repeat(var(--settings-columns, 2), 1fr); gap: 6px; margin-top: 10px }
.stepper { display: flex; align-items: center; padding: 3px; border-radius: 9px; background: #ffffff0a }
.stepper div { display: grid; flex: 1; text-align: center; line-height: 1.15 }
b { font-size: 1.05rem; font-variant-numeric: tabular-nums }
small { color: var(--muted-foreground); font-size: 0.72rem }

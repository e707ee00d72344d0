.help { width: 780px; max-width: calc(100vw - 24px) }
header { display: flex; align-items: center; justify-content: space-between }
.columns { --column-width: 13rem }
h2 { color: var(--brass); font-size: 1.4rem }
h3 { margin: 0 0 4px; font-size: 1.1rem }
p { margin: 0 0 14px; color: var(--muted-foreground) }

dl { margin: 0 }
dl > div { display: flex; justify-content: space-between; gap: 1em; padding-block: 6px; border-bottom: 1px solid var(--border) }
dt { color: inherit; font-size: 1em }
dd { margin: 0; white-space: nowrap }

/* score.stet sets --labels-width, which its scrolling needs too. */
#score { --row: clamp(19px, 2.4vh, 24px); overflow-x: auto; scroll-padding-left: calc(var(--labels-width) + 4px) }
.sheet { display: grid; grid-template-columns: var(--labels-width) minmax(0, 1fr) }

.keys { position: sticky; left: 0; z-index: 1; padding-top: 22px; background: var(--panel) }
.keys span { display: block; padding-left: 10px; font-size: 12px; font-weight: 700; line-height: var(--row) }
.keys small { display: flex; align-items: center; gap: 2px; height: 16px; margin: 3px 0 0 8px; color: var(--brass); font-size: 11px }

.beats { display: grid; grid-auto-flow: column; grid-auto-columns: minmax(0, 1fr) }
.beat { display: flex; flex-direction: column }
.beat.starts-bar { box-shadow: -1px 0 #ffffff30 }
.beat.missed { background: #ff6b6b1c }
.beat.now { background: #e9b94938 }

button { display: grid; place-items: center; min-height: 0; padding: 0; font-size: 12px; line-height: 1; cursor: pointer }
button:focus-visible { outline: 2px solid white; outline-offset: -1px }

.ruler { height: 22px; color: var(--muted-foreground) }
.ruler:hover { background: #ffffff18 }
.missed .ruler { color: var(--alarm) }

.cell { height: calc(var(--row) - 2px); margin: 1px 2px 1px 1px; border-radius: 4px; background: #ffffff0a; font-weight: 700 }
.cell:nth-child(even) { background: #ffffff05 }
.cell:hover { background: color-mix(in srgb, var(--pitch) 35%, transparent) }
.cell[aria-pressed=true] { background: var(--pitch); color: var(--night) }
.cell.harmony { background: color-mix(in srgb, var(--pitch) 28%, var(--panel)); color: var(--pitch); font-weight: 400 }
.cell.clunk { background: #3a3036; color: #ffd0d0; border: 1.5px dashed var(--alarm) }
.cell.clunk.harmony { background: #2a262f; color: #e0b0b0; border-width: 1px }
.now .cell.harmony:not(.clunk) { box-shadow: 0 0 6px var(--pitch) }
.now .cell[aria-pressed=true]:not(.clunk, .harmony) { box-shadow: 0 0 14px 2px var(--pitch) }

@media (prefers-reduced-motion: no-preference) { #score { scroll-behavior: smooth } }
@media (pointer: coarse) { #score { --row: 26px } }

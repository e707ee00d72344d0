.crew { container-type: size; display: flex; flex: 1; align-items: center; justify-content: center; margin: 0; padding: 8px 0 0 }
li { display: grid; flex: 0 1 80px; justify-items: center; gap: 4px; min-width: 0; margin: 0 }
svg { width: 85%; max-height: calc(100cqh - 1.4rem) }
span { color: var(--muted-foreground); font-size: 0.72rem; white-space: nowrap }

@keyframes hop { 40% { translate: 0 -12px } }
@media (prefers-reduced-motion: no-preference) { svg { animation: hop 0.5s ease-in-out 2 } }

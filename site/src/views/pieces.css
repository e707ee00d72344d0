/* It takes no room, since a wider tab could wrap the header and move the score. */
.title { position: relative }
.star { position: absolute; top: -0.4em; left: 100%; color: var(--brass); font-size: 0.85em }

.challenge {
  display: flex;
  align-items: center;
  gap: 8px;
  margin: auto 0 0;
  padding-top: 8px;
  color: var(--muted-foreground);
  font-size: 0.78rem;
  line-height: 1.35;
}

.challenge b { color: var(--foreground) }
.met, .met b { color: var(--brass) }
.met :global(svg) { fill: currentColor }

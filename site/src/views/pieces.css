.star { color: var(--brass) }

.challenge {
  display: flex;
  align-items: center;
  gap: 8px;
  margin: auto 0 0;
  padding-top: 8px;
  color: var(--muted-foreground);
  font-size: 0.78rem;
  line-height: 1.35;
}

.challenge b { color: var(--foreground) }
.met, .met b { color: var(--brass) }
.met :global(svg) { fill: currentColor }

svg {
  display: block;
  width: 100%;
  max-width: var(--floor-width);
  margin-inline: auto;
  overflow: visible;
  border-radius: var(--panel-radius);
  cursor: cell;
  touch-action: none;
  user-select: none;
}

svg :global(*) { pointer-events: none }
svg:focus-visible { outline-offset: -2px }
svg.can-grab { cursor: grab }
svg.can-grab:active { cursor: grabbing }
svg:focus:not(:focus-visible) { outline: none }

.cursor { fill: none; stroke-width: 2 }
svg:is(:hover, :focus-visible) .cursor { stroke: #ffffff80 }
#floor .cursor.holding { stroke: var(--brass); stroke-width: 3.5 }

.ripple circle { fill-opacity: 0.11; stroke-width: 2 }
.thud rect { fill: var(--alarm) }
.thud text { fill: var(--night); font-size: 16px; font-weight: 700; text-anchor: middle }

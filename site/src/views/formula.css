.formula { display: block; max-width: 100%; height: auto; overflow: visible }

text, rect, path { fill: currentColor }
path { stroke: currentColor; stroke-width: .6; stroke-linejoin: round }
text { font-family: var(--font-math); font-weight: 400; text-anchor: middle }
.mark-letter { font-style: italic }

.highlight { color: var(--red) }
.highlight > rect:first-child { fill-opacity: .14 }

figure { margin: .5rem 0 0 }
.sound { color: var(--green) }
.faulty { color: var(--red) }

figcaption { display: flex; flex-wrap: wrap; align-items: baseline; justify-content: space-between; gap: 0 1rem; margin: 0; color: inherit }
strong { min-width: 0; font: 400 1.5rem var(--font-math); color: inherit; overflow-wrap: anywhere }
span { color: var(--muted-foreground); font-size: .85rem }

svg { display: block; width: 100%; max-width: 34rem; margin: .25rem auto 0; overflow: visible }
text { font-family: var(--font-math); text-anchor: middle }
.axis { stroke: var(--muted-foreground) }
.tick { fill: var(--muted-foreground); font-size: 14px }
.value { fill: currentColor; font-size: 18px; font-weight: 700 }

.ray { stroke: currentColor; stroke-width: 5 }
path { fill: currentColor }
circle { fill: currentColor; stroke: currentColor; stroke-width: 2.5 }
circle.hollow { fill: var(--paper) }

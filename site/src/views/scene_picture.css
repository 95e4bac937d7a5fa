.squared {
  overflow-x: auto;
  border: 1px solid var(--grid);
  border-radius: 10px;
  background: linear-gradient(var(--grid) 1px, transparent 0) center / 22px 22px, linear-gradient(90deg, var(--grid) 1px, transparent 0) center / 22px 22px;
}

.scene { display: block; width: 100%; height: clamp(12rem, 42vw, 17.5rem) }

.before { color: var(--muted-foreground) }
.tone-unknown { color: var(--blue) }
.tone-number { color: var(--orange) }
.tone-relation, .arc { color: var(--purple) }
.tone-whole_line { color: var(--green) }
.strike { color: var(--red) }
.trails.tone-quiet { opacity: .16 }

path { fill: none; stroke: currentColor; stroke-width: 1.8 }
circle { fill: currentColor }

.tag rect { fill: var(--paper); stroke: currentColor }
.tag text { fill: currentColor; font: 600 12.5px Arial, "Liberation Sans", sans-serif; text-anchor: middle }

.notebook { list-style: none; margin: .5rem -.5rem 0; padding: 0 }
li { margin: 0 }
li + li { border-top: 1px solid var(--grid) }

button { display: grid; grid-template-columns: 1.2rem minmax(0, 1fr) 8.4rem; align-items: center; gap: .4rem; width: 100%; min-height: 2.3rem; padding: .25rem .5rem; border-radius: 8px; text-align: start; cursor: pointer }
button:hover { background: var(--desk) }
button[aria-current] { background: color-mix(in srgb, var(--blue) 11%, transparent) }

.count, .name { font-size: .8rem; line-height: 1.2; color: var(--muted-foreground); overflow-wrap: anywhere }
[aria-current] .name { color: var(--blue) }
.name.by-student { color: var(--green); font-weight: 600 }

.written { display: flex; justify-content: center; font-size: 1.2rem }
.blank { width: 55%; border-top: 2px dotted var(--rule) }

/* Long lines get the whole width, with their names under them. */
.long button { grid-template-columns: 1.2rem minmax(0, 1fr); row-gap: 0 }
.long .count { grid-row: span 2 }
.long .written { justify-content: start }
.long .ahead .count { grid-row: auto }
.long .ahead .written { display: none }

@media (max-width: 36rem) {
  button { grid-template-columns: 1.2rem minmax(0, 1fr) 6.2rem; min-height: 2.75rem }
}

.own-line, .feedback { display: grid; grid-template-columns: minmax(0, 1fr); gap: .6rem; outline: none }
.own-line { scroll-margin: 1rem }
form { flex-direction: row; max-width: none }

.finish { display: flex; flex-wrap: wrap; align-items: center; justify-content: space-between; gap: .6rem }

.preview, .contrast { display: grid; grid-template-columns: auto minmax(0, 1fr); align-items: center; gap: .2rem 1rem; font-size: 1.35rem }
small { font-size: .85rem; color: var(--muted-foreground) }

.rounding { --tone: var(--red); margin: 0; max-width: none; padding: .65rem .85rem; border-radius: 10px; background: color-mix(in srgb, var(--tone) 8%, transparent); overflow-wrap: anywhere }
.rounding.right { --tone: var(--green) }
.rounding strong { color: var(--tone) }

.held-back { margin: 0; color: var(--red) }

form { display: grid; grid-template-columns: minmax(0, 1fr); gap: .4rem; max-width: none }

.examples { display: flex; align-items: center; gap: .4rem; padding: 3px; overflow-x: auto; white-space: nowrap; font-size: .875rem }
.examples button { flex: none; border-radius: 1rem; border-color: var(--rule); background: var(--paper) }
.examples button:hover { border-color: var(--blue) }

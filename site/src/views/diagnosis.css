.diagnosis { padding: .65rem .85rem; border-radius: 10px; background: color-mix(in srgb, var(--red) 8%, transparent); overflow-wrap: anywhere }
.advice { margin: 0 }
strong { color: var(--red) }

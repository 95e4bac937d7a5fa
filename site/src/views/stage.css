.stage { display: grid; grid-template-columns: minmax(0, 1fr); gap: .7rem }

.caption { display: grid; grid-template-columns: minmax(0, 1fr) auto; align-items: center; gap: .15rem 1rem; overflow-wrap: anywhere }
.caption h2 { font-size: 1.5rem }
.by-student { color: var(--green) }
.place { color: var(--muted-foreground); font-size: .85rem }

/* There's room for the longest explanation, so that the buttons stay under the pointer. */
.caption p { grid-column: 1 / -1; min-height: 2lh; margin: 0; line-height: 1.35 }

.controls, .playback { display: flex; justify-content: space-between; gap: .25rem }

@media (max-width: 36rem) {
  .caption h2 { font-size: 1.2rem }
  .caption p { min-height: 3lh }
}

header { display: flex; flex-wrap: wrap; align-items: center; justify-content: space-between; gap: .4rem 1rem }
ol { list-style: none; margin: .5rem 0 0; padding: 0 }

li { display: grid; grid-template-columns: 1.6rem minmax(0, 1fr) 11rem; align-items: center; gap: .4rem; min-height: 2.5rem; margin: 0; padding-block: .3rem; border-top: 1px solid var(--grid) }
ol:first-child { margin: 0 }
ol:first-child li:first-child { border-top: 0 }

.count, .finding { color: var(--muted-foreground); font-size: .85rem }
.finding { display: flex; align-items: center; gap: .3rem; line-height: 1.2 }
.written { display: flex; justify-content: center; font-size: 1.4rem }
.right { color: var(--green) }
.wrong { color: var(--red); font-weight: 600 }

.notes { display: flex; flex-wrap: wrap; justify-content: center; gap: 0 .8rem; grid-column: 2; color: var(--muted-foreground); font-size: .85rem; font-style: italic; overflow-wrap: anywhere }
/* A step's notes go under it and its finding, and ahead of any reason. */
.written + .notes, .notes:has(+ .unread) { order: 1 }
.why { order: 2 }

.why, .unread { grid-column: 2 / -1 }
.lines { display: grid; grid-template-columns: repeat(auto-fit, minmax(min(18rem, 100%), 1fr)); gap: 0 2rem; margin-bottom: .4rem }

/* Long lines get the whole width, with their findings under them. */
.long .written, .long .notes, .long .finding { grid-column: 2 / -1; justify-content: start }

@media (max-width: 36rem) {
  li { grid-template-columns: 1.4rem minmax(0, 1fr) 5.4rem }
  .why { grid-column: 1 / -1 }
}

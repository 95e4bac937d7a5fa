.sheet { --code-min-height: 12rem; --code-max-height: 62vh }
header { display: flex; align-items: center; gap: .4rem; margin-bottom: .7rem }
h2 { flex: 1 }
p.paper { margin: 0; max-width: none }

@media (min-width: 62.01rem) {
  .desk.homework { grid-template-columns: 26rem minmax(0, 1fr) }
  .sheet { position: sticky; top: 1rem }
}

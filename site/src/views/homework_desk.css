.sheet { --code-min-height: 12rem; --code-max-height: 62vh }
header { display: flex; align-items: center; justify-content: space-between; margin-bottom: .7rem }
p.paper { margin: 0; max-width: none }

@media (min-width: 62.01rem) {
  .desk.homework { grid-template-columns: 26rem minmax(0, 1fr) }
  .sheet { position: sticky; top: 1rem }
}

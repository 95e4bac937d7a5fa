.complaint { display: flex; flex-wrap: wrap; align-items: baseline; gap: .15rem .9rem }

code { padding: 0; border: 0; background: none; font: 1.2rem var(--font-math); white-space: pre-wrap; overflow-wrap: anywhere }
mark { padding-inline: .25em; border-radius: 4px 4px 0 0; border-bottom: 2px solid; color: var(--red); background: color-mix(in srgb, var(--red) 14%, transparent) }
p { margin: 0; color: var(--red) }

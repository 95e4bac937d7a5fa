@import "stet/look";

@palette { color: #2456c9; gray: warm }

:root {
  --radius: 10px;
  --font-size: .95rem;
  --font-heading: "Iowan Old Style", Palatino, "Palatino Linotype", Georgia, "Liberation Serif", serif;
  /* The typesetter's widths are those of Times. */
  --font-math: "Times New Roman", Times, "Liberation Serif", Tinos, serif;

  --desk: light-dark(#f4f0e7, #14161c);
  --paper: light-dark(#fffefb, #1e212a);
  --grid: light-dark(#e9eef6, #262b38);
  --rule: light-dark(#e3ddcf, #333847);
  --ink: light-dark(#1e2433, #eceae4);
  --blue: light-dark(#2456c9, #8fb2ff);
  --orange: light-dark(#b24f00, #ffb36b);
  --purple: light-dark(#a3229b, #f09bea);
  --green: light-dark(#14733f, #6fd69c);
  --red: light-dark(#c3272b, #ff9490);
}

html, body { background: var(--desk); color: var(--ink) }

.page { max-width: 78rem; margin-inline: auto; padding: 1.1rem 1.5rem 3rem; display: grid; grid-template-columns: minmax(0, 1fr); gap: 1rem }
.page > header { display: flex; flex-wrap: wrap; align-items: center; justify-content: space-between; gap: .5rem 2rem }

h1 { margin: 0; font-size: 1.9rem; letter-spacing: -.01em }
h1 em { color: var(--blue); font-weight: 400 }

.desk { display: grid; grid-template-columns: minmax(0, 1fr) 28rem; gap: 1rem; align-items: start }
.pile { display: grid; grid-template-columns: minmax(0, 1fr); gap: 1rem }

.paper { background: var(--paper); border: 1px solid var(--rule); border-radius: 14px; padding: 1rem 1.25rem; box-shadow: 0 1px 3px #0000000d }
h2 { margin: 0; font-family: var(--font-heading); font-size: 1.25rem; letter-spacing: 0 }

.remark { margin: .5rem 0 0; color: var(--muted-foreground); font-size: .875rem; overflow-wrap: anywhere }

.entry { display: flex; gap: .5rem }
.entry input { flex: 1; min-width: 0; height: 2.75rem; background: var(--paper); font: 1.3rem var(--font-math) }
.entry button { height: 2.75rem; padding-inline: 1.25rem }

@media (max-width: 62rem) {
  .desk { grid-template-columns: minmax(0, 1fr) }
}

@media (max-width: 36rem) {
  .page { padding-inline: .75rem }
  .paper { padding-inline: .85rem }
  h1 { font-size: 1.55rem }
}

@import "stet/look";

@palette { color: #1f5563; gray: warm }

:root {
  --font-heading: "Iowan Old Style", "Palatino Linotype", Palatino, Charter, Georgia, serif;
  --font-typed: ui-monospace, "SF Mono", Menlo, Consolas, "Liberation Mono", monospace;
  --radius: 6px;
  --background: light-dark(#faf7f0, #191816);
  --paper: light-dark(#f6edd6, #2a261d);
  --paper-rule: light-dark(#d8ccab, #463f2e);
  --red-ink: light-dark(#a8321f, #f39a86);
  --plank: light-dark(#b08d62, #7d6443);
  --lift: 0 1px 2px #0000000f, 0 4px 14px -6px #0000002b;
}

main.flow { max-width: 76rem }

h1, h2, h3 { font-family: var(--font-heading); font-weight: 500; letter-spacing: 0 }
h1 { font-size: 1.85rem }
.brand { font: 500 1.1rem var(--font-heading) }

/* A number from the register or from a label. */
.accession { font-family: var(--font-typed); font-size: 0.85em; white-space: nowrap }

/* A name with a note under it, each cut to one line. */
.words { display: grid; flex: 1; min-width: 0; line-height: 1.2 }
.words > * { overflow: hidden; text-overflow: ellipsis; white-space: nowrap }
.words > small { color: var(--muted-foreground); font-size: 0.75rem }

/* A table's cell with a silhouette before its words. */
.pictured { --silhouette-size: 1.9rem; display: flex; align-items: center; gap: 0.6rem }
td.accession { font-size: 0.95em }
td.accession::before { font-family: var(--font-sans) }

/* On a tablet there's room in the bar for the screens' names, but not their icons too. */
@media (48rem <= width < 60rem) {
  .shell > header nav svg { display: none }
}

.tags {
  display: grid;
  grid-template-columns: repeat(auto-fill, minmax(14rem, 1fr));
  gap: 1rem;
  padding: 0;
  list-style: none;
}

.tags li {
  display: grid;
  margin: 0;
  padding: 0.8rem 1rem 0.8rem 2.75rem;
  color: #2d2617;
  background: radial-gradient(circle at 1.4rem 50%, var(--background) 0.25rem, #b79c5e 0.3rem 0.5rem, #0000 0.55rem), #ecd9a5;
  clip-path: polygon(1.2rem 0, 100% 0, 100% 100%, 1.2rem 100%, 0 72%, 0 28%);
  overflow-wrap: anywhere;
  break-inside: avoid;
}

section { border-top: 0 }
h2 { font-size: 1.3rem }
strong { font: 700 1.6rem var(--font-typed) }
small { color: inherit }

@media print {
  .screen-only { display: none }
  .tags li { border: 1px dashed; background: none; clip-path: none }
}

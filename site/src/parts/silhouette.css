.silhouette {
  --tint: #d9d0bf;
  --edge: #39342c;
  flex: none;
  width: var(--silhouette-size, 2.75rem);
  height: auto;
  overflow: visible;
  stroke: var(--edge);
  stroke-width: 1.2;
  stroke-linecap: round;
  stroke-linejoin: round;
}

[data-family=ceramic] { --tint: #bfd3e8 }
[data-family=metal] { --tint: #cdbf9c }
[data-family=wood] { --tint: #bd8f66 }
[data-family=bone] { --tint: #f3e8cc }
[data-family=glass] { --tint: #c4e3da }
[data-family=stone] { --tint: #b9bab5 }
[data-family=textile] { --tint: #dfb0b8 }
[data-family=hide] { --tint: #b57e68 }

.body { fill: var(--tint); transition: fill 0.6s }
.lines { fill: none }

@media (prefers-color-scheme: dark) {
  .silhouette { --edge: color-mix(in oklab, var(--tint) 74%, black) }
}

[data-presence=possible] { --tint: var(--warning-soft); stroke: var(--warning) }
[data-presence=missing] { --tint: transparent; stroke: var(--input) }
:is([data-presence=possible], [data-presence=missing]) path { stroke-dasharray: 2 2.2 }
:is([data-presence=possible], [data-presence=missing]) .lines { opacity: 0.55 }

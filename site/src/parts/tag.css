.tag {
  display: inline-block;
  max-width: 100%;
  padding: 0.2em 0.75em 0.15em 1.5em;
  overflow: hidden;
  color: #2d2617;
  background: radial-gradient(circle at 0.8em 50%, #8d7747 0.13em, #0000 0.17em), #ecd9a5;
  clip-path: polygon(0.6em 0, 100% 0, 100% 100%, 0.6em 100%, 0 70%, 0 30%);
  line-height: 1.4;
  text-overflow: ellipsis;
  vertical-align: middle;
  print-color-adjust: exact;
}

.torn {
  padding-inline-end: 1em;
  clip-path: polygon(
    0.6em 0, calc(100% - 0.2em) 0, calc(100% - 0.55em) 22%, 100% 40%, calc(100% - 0.5em) 58%,
    calc(100% - 0.15em) 76%, calc(100% - 0.7em) 100%, 0.6em 100%, 0 70%, 0 30%
  );
}

.no-tag { color: var(--muted-foreground); font-size: 0.85em; font-style: italic; white-space: nowrap }

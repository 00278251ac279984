.more { justify-self: start }
.ruled-out { display: flex; flex-wrap: wrap; align-items: center; gap: 0.5rem }
.search > :global(*) { width: 100% }

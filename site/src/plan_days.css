.turns { margin-block-end: 0; padding: 0; list-style: none }
h3 { padding: .375rem .75rem; border-radius: var(--radius); background: var(--secondary); font-size: .8125rem }
h3 span { font-weight: 400 }
li > .turn:first-child { border-top: 1px solid var(--border) }

.turn { display: grid; grid-template-columns: 1.5rem 1fr auto; grid-auto-flow: column; align-items: center; gap: .5rem 1rem; padding: .625rem .5rem }
.rank { color: var(--muted-foreground); font-size: 1.125rem; font-weight: 600; text-align: center }
.what { display: flex; flex-wrap: wrap; align-items: center; justify-content: space-between; gap: .25rem .75rem }
.cost { display: grid; min-width: 8.25rem; text-align: end; font-variant-numeric: tabular-nums }

@media (max-width: 40rem) {
  .turn { column-gap: .5rem; padding-inline: 0 }
  .rank, .what { grid-row: span 2 }
  .what { display: grid; justify-items: start }
  button { justify-self: end }
}

@media print { button { display: none } }

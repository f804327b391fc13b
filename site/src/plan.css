/* The column is narrow, so an emptied container's badge and costs go below its name. */
.emptied li { display: grid; grid-template-columns: 1fr auto; row-gap: .25rem }
.emptied .costs { display: grid; grid-row: 2; grid-column: 1 / -1; justify-items: start; font-variant-numeric: tabular-nums }

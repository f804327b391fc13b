.sheet { max-width: 48rem; overflow-wrap: anywhere }
p, dl, dd, ol { margin: 0; padding: 0 }
.sheet > * + * { margin-top: 1rem }
.facts { display: flex; flex-wrap: wrap; gap: .75rem 2.5rem }
.facts dt { color: var(--muted-foreground); font-size: .875em }
.facts dd { font-weight: 600 }

/* On a phone, a line's sums go below its number and dates. */
li {
  display: grid;
  grid-template-columns: repeat(auto-fit, minmax(min(16rem, 100%), 1fr));
  gap: .5rem 2rem;
  padding-block: .75rem;
  border-top: 1px solid var(--border);
  break-inside: avoid;
}
.stay { display: grid; align-content: start }
.stay span, .sums > div:not(:last-child) { color: var(--muted-foreground) }
.sums > div, .total { display: flex; justify-content: space-between; gap: 1rem; font-variant-numeric: tabular-nums }
.sums dt { color: inherit; font: inherit }
.sums > div:last-child { font-weight: 600 }
.sheet .total { margin-top: 0; padding-top: .75rem; border-top: 2px solid currentColor; font-size: 1.25rem; break-before: avoid }

@media print { .sheet { max-width: none } }

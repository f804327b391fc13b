.day-grid { display: grid; grid-template-columns: repeat(7, minmax(0, 1fr)); gap: .25rem }
.day-grid > small { padding-inline: .5rem; color: var(--muted-foreground) }
ol { display: contents }

li {
  display: grid;
  gap: .5rem;
  padding: .5rem;
  border: 1px solid transparent;
  border-bottom: 4px solid var(--tier);
  border-radius: 4px;
  background-color: color-mix(in srgb, var(--tier) 20%, var(--background));
  overflow-wrap: anywhere;
}
b { font-weight: 600 }
.tier-excused { background-image: repeating-linear-gradient(135deg, transparent 0 6px, #7b879426 6px 12px) }
.ahead { border: 1px dashed var(--tier); background-color: transparent; color: var(--muted-foreground) }
[aria-current] { outline: 2px solid var(--foreground) }

@media (max-width: 40rem) {
  .day-grid { gap: 2px; text-align: center }
  li { padding: .375rem 0; font-size: .6875rem }
  li small { font-size: inherit }
  .tier-excused b { font-size: .5625rem }
}

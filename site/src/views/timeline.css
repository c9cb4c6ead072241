.timeline {
  display: grid;
  gap: .1rem;
  padding: .8rem 1rem;
  border: 1px solid var(--border);
  border-radius: calc(var(--radius) * 1.5);
  background: var(--card);
  outline: none;
}

.lane { display: grid; grid-template-columns: 12rem minmax(0, 1fr) 4.2rem; align-items: center; gap: 0 .75rem }
.caption { display: flex; align-items: center; gap: .2rem; margin-left: -.4rem }
.phrase { font: italic 1.02rem/1.15 var(--font-heading); overflow-wrap: anywhere }
.left { color: var(--muted-foreground); font-size: .8rem; font-variant-numeric: tabular-nums; text-align: right }
.track { display: block; width: 100%; height: .65rem; border-radius: 3px; background: var(--secondary) }
.track .band { fill: light-dark(#dfa25a, #c68a45) }
.clashing .phrase { color: var(--destructive); font-weight: 600 }
.clashing .track .band { fill: var(--destructive) }

@media (max-width: 68rem) {
  .lane { grid-template-columns: minmax(0, 1fr) auto }
  .track { order: 1; grid-column: 1 / -1 }
}

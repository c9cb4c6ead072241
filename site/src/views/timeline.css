.timeline {
  display: grid;
  gap: .1rem;
  padding: .8rem 1rem;
  border: 1px solid var(--border);
  border-radius: calc(var(--radius) * 1.5);
  background: var(--card);
  outline: none;
}

.lane { display: grid; grid-template-columns: 12rem minmax(0, 1fr) 4.2rem; align-items: center; gap: 0 .75rem }
.caption { display: flex; align-items: center; gap: .2rem; margin-left: -.4rem }
.phrase { font: italic 1.02rem/1.15 var(--font-heading); overflow-wrap: anywhere }
.left { color: var(--muted-foreground); font-size: .8rem; font-variant-numeric: tabular-nums; text-align: right }
.track { display: block; width: 100%; height: .65rem; border-radius: 3px; background: var(--secondary) }
.track .band { fill: light-dark(#dfa25a, #c68a45) }
.clashing .phrase { color: var(--destructive); font-weight: 600 }
.clashing .track .band { fill: var(--destructive) }

@media (max-width: 68rem) {
  .lane { grid-template-columns: minmax(0, 1fr) auto }
  .track { order: 1; grid-column: 1 / -1 }
}

.overview { align-items: end }
.legend { display: grid; gap: .2rem; margin: 0 0 1.5rem; padding: 0; list-style: none; color: var(--muted-foreground); font-size: .78rem }
.legend li::before { content: ""; display: inline-block; width: .7rem; height: .7rem; margin-right: .45rem; border-radius: 2px; background: var(--ink); vertical-align: middle }
.legend .prints::before { height: .2rem }
.likely { --ink: light-dark(#b4532a, #f08a5a) }
.ruled-out { --ink: light-dark(#d9d2c7, #4a433c) }
.possible { --ink: light-dark(#fcebc8, #43331c) }
.prints { --ink: light-dark(#3b6ea5, #84b1e0) }
.chart { display: block; width: 100%; height: 5rem }
.chart g { fill: var(--ink) }
.plot { position: relative }

.flag {
  position: absolute;
  bottom: 0;
  overflow: hidden;
  padding: 0 .3rem;
  border-left: 1px solid var(--foreground);
  font: italic .88rem/1.1 var(--font-heading);
  text-overflow: ellipsis;
  white-space: nowrap;
}

.flag.flipped { translate: -100%; border-left: 0; border-right: 1px solid var(--foreground) }
.years { display: grid; grid-auto-columns: minmax(0, 1fr); grid-auto-flow: column }
.years button { min-width: 0; padding: .25rem 0; border-left: 1px solid var(--border); border-radius: 0; font-size: .68rem; text-align: center }
.years button[aria-current=true] { box-shadow: inset 0 -2px var(--primary); color: var(--primary-text); font-weight: 700 }

@media (max-width: 86rem) {
  .century { display: none }
}

@media (max-width: 68rem) {
  .overview > * { grid-column: 1 / -1 }
  .legend { order: 1; display: flex; flex-wrap: wrap; gap: .1rem .8rem; margin: .4rem 0 }
  .flag { padding: 0 .15rem; font-size: .75rem }
  .years button { font-size: min(.68rem, 2.2vw) }
}

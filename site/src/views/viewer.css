.viewer {
  display: grid;
  grid-template-columns: minmax(0, 1fr) 20rem;
  grid-auto-rows: max-content;
  gap: 1rem 1.5rem;
  width: min(70rem, 100vw - 1.5rem);
  max-width: none;
  max-height: calc(100dvh - 1.5rem);
}

.viewer > * { margin-block: 0 }
.stage { justify-self: center; width: min(100%, max(18rem, (100dvh - 12rem) * 4 / 3)) }
.details { display: flex; flex-direction: column; gap: .8rem; outline: none }
header { display: flex; justify-content: space-between; align-items: start; gap: .5rem }
h2 { font-size: 1.3rem; line-height: 1.2 }
h3 { margin: 0; font-size: 1.05rem }
.reason { margin: 0; padding: .5rem .7rem; border-radius: var(--radius); background: var(--success-soft); color: var(--success) }
.reason.out { background: var(--warning-soft); color: var(--warning) }
#viewer-clash { display: grid; gap: .4rem; color: var(--destructive); overflow-wrap: anywhere; scroll-margin: 1rem }
#viewer-clash p { margin: 0 }
.part { display: grid; gap: .4rem; padding-top: .8rem; border-top: 1px solid var(--border) }
.neighbors { grid-template-columns: 1fr 1fr; align-items: start; gap: .8rem; margin-top: auto }
.neighbor { display: grid; grid-template-columns: minmax(0, 1fr); gap: .1rem; font-size: .85rem }
.neighbor :global(.scene) { border-radius: 4px }

.filmstrip { grid-column: 1 / -1; display: flex; gap: .2rem; overflow-x: auto; padding-bottom: .3rem }
.frames { display: flex; gap: 3px; padding: 4px; border-radius: 6px }
.burst { background: light-dark(#4a3d33, #6d6258) }
.frame { position: relative; display: block; flex: none; width: 5.5rem }
.frame[aria-current=true] { outline: 3px solid var(--primary); outline-offset: 0 }
.collected { position: absolute; top: .2rem; right: .2rem; display: grid; padding: .2rem; border-radius: 50%; background: #ffffffe6 }
.collected :global(svg) { width: .8rem; height: .8rem; fill: var(--heart); color: var(--heart) }
.dimmed :global(.scene) { opacity: .35; filter: grayscale(1) }

@media (max-width: 50rem) {
  .viewer { grid-template-columns: minmax(0, 1fr); padding: .8rem }
  .details { order: 1 }
}

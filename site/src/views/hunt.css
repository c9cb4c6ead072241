.hunt {
  display: grid;
  grid-template-columns: 11rem minmax(0, 1fr) auto;
  gap: 1.5rem;
  padding: .9rem .7rem .9rem 1.25rem;
  border-radius: calc(var(--radius) * 1.5);
  background: linear-gradient(105deg, var(--frost), var(--glow));
}

.hunt > button { align-self: start }
.snapshot { align-self: center; padding: 6px 6px 14px; background: var(--photo-paper); box-shadow: var(--photo-shadow); rotate: -3deg }
.haze { overflow: hidden }
.haze :global(.scene) { filter: blur(3.5px) saturate(.9); scale: 1.06 }
.found .haze :global(.scene) { filter: none; scale: 1; transition: filter 2s, scale 2s }
.words { display: grid; align-content: center; justify-items: start; gap: .55rem }
.words small { color: var(--primary-text); font-weight: 600; letter-spacing: .08em; text-transform: uppercase }
.words p { margin: 0; font: italic clamp(1.3rem, 1.75vw, 1.75rem)/1.2 var(--font-heading); overflow-wrap: anywhere }
.words .row { column-gap: 1rem }
.reply { margin: 0; font: italic 1.1rem/1.2 var(--font-heading) }
.reply.right { color: var(--success); font-size: 1.5rem; font-weight: 700 }

@media (max-width: 68rem) {
  .hunt { position: relative; grid-template-columns: 6.5rem minmax(0, 1fr); gap: .9rem; padding: .8rem }
  .hunt > button { position: absolute; top: .2rem; right: .2rem }
  .snapshot { padding: 4px 4px 10px }
  .haze :global(.scene) { filter: blur(2px) }
  .words p { font-size: 1.15rem }
}

.jog { display: grid; grid-template-columns: minmax(0, 1fr); justify-items: center; gap: 1rem; width: min(40rem, 100vw - 1.5rem); max-width: none; text-align: center }
.jog > * { margin: 0 }
h2 { font-size: 1.6rem; outline: none }
h3 { font-size: 1.15rem; overflow-wrap: anywhere }
.answers { display: grid; grid-template-columns: 1fr 1fr; gap: .6rem; width: min(24rem, 100%) }

.fan { display: grid; justify-items: center; width: 100%; padding-block: .5rem }
.fan div { grid-area: 1 / 1; width: 52%; padding: 5px; background: var(--photo-paper); box-shadow: var(--photo-shadow) }
.fan div:nth-child(1) { z-index: 1 }
.fan div:nth-child(2) { translate: -48%; rotate: -7deg; scale: .75 }
.fan div:nth-child(3) { translate: 48%; rotate: 7deg; scale: .75 }

@media (min-width: 36rem) {
  .jog :global(.offers.offers-things) { --across: 6 }
  .jog :global(.offers.offers-headcounts) { --across: 5 }
  .jog :global(.offers) { font-size: 1.2rem }
}

@media (max-width: 24rem) {
  .jog { padding-inline: .75rem }
}

section { display: grid; grid-template-columns: minmax(0, 1fr); gap: .5rem }
h2 { margin: 0; font-size: 1.08rem }

.seasons, .people { display: grid; grid-template-columns: repeat(4, minmax(0, 1fr)); gap: .4rem }
.day-parts { display: grid; grid-template-columns: repeat(3, minmax(0, 1fr)); gap: .4rem }
:is(.seasons, .day-parts) button { flex-direction: column; gap: .2rem; height: auto; padding: .55rem 0; background: var(--card); font-size: .82rem }
:is(.seasons, .day-parts) button :global(svg) { width: 1.25rem; height: 1.25rem; color: light-dark(var(--tint), color-mix(in oklab, var(--tint), white 40%)) }
:is(.seasons, .day-parts) [aria-pressed=true] { border-color: transparent; background: var(--tint); color: #fff }
:is(.seasons, .day-parts) button[aria-pressed=true] :global(svg) { color: inherit }
.season-winter { --tint: #3b6ea5 }
.season-spring { --tint: #b04a78 }
.season-summer { --tint: #3f7d3a }
.season-autumn { --tint: #a85a14 }
.part-morning { --tint: #a85a14 }
.part-afternoon { --tint: #3b6ea5 }
.part-evening { --tint: #5b4b9e }

.person { position: relative; display: grid; justify-items: center; gap: .15rem; padding: .2rem 0; font-size: .82rem }
.face { width: 2.8rem; height: 2.8rem; border-radius: 50%; background: light-dark(#fff, #6d6258) }
.face :global(svg) { width: 100%; height: 100% }
.present { font-weight: 600 }
.present .face { outline: 3px solid var(--primary) }
.absent { text-decoration: line-through }
.absent .face { opacity: .4; filter: grayscale(1) }

.mark {
  position: absolute;
  top: 0;
  left: calc(50% + .7rem);
  display: grid;
  padding: .15rem;
  border-radius: 50%;
  background: var(--primary);
  color: var(--primary-foreground);
}

.absent .mark { background: var(--foreground); color: var(--background) }

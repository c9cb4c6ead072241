section { display: grid; grid-template-columns: minmax(0, 1fr); gap: .5rem }
h2 { margin: 0; font-size: 1.08rem }

.seasons, .people { display: grid; grid-template-columns: repeat(4, minmax(0, 1fr)); gap: .4rem }
.seasons button { flex-direction: column; gap: .2rem; height: auto; padding: .55rem 0; background: var(--card); font-size: .82rem }
.seasons button :global(svg) { width: 1.25rem; height: 1.25rem; color: light-dark(var(--season), color-mix(in oklab, var(--season), white 40%)) }
.seasons [aria-pressed=true] { border-color: transparent; background: var(--season); color: #fff }
.seasons button[aria-pressed=true] :global(svg) { color: inherit }
.season-winter { --season: #3b6ea5 }
.season-spring { --season: #b04a78 }
.season-summer { --season: #3f7d3a }
.season-autumn { --season: #a85a14 }

.person { position: relative; display: grid; justify-items: center; gap: .15rem; padding: .2rem 0; font-size: .82rem }
.face { width: 2.8rem; height: 2.8rem; border-radius: 50%; background: light-dark(#fff, #6d6258) }
.face :global(svg) { width: 100%; height: 100% }
.present { font-weight: 600 }
.present .face { outline: 3px solid var(--primary) }
.absent { text-decoration: line-through }
.absent .face { opacity: .4; filter: grayscale(1) }

.mark {
  position: absolute;
  top: 0;
  left: calc(50% + .7rem);
  display: grid;
  padding: .15rem;
  border-radius: 50%;
  background: var(--primary);
  color: var(--primary-foreground);
}

.absent .mark { background: var(--foreground); color: var(--background) }

/* The rows are centered, since "Jog my memory" may offer too few choices to fill one. */
.offers { display: flex; flex-wrap: wrap; justify-content: center; gap: .3rem; width: 100%; font-size: 1rem }
.offers-things { --across: 4 }
.offers-headcounts { --across: 3 }
.offers-setting { --across: 2 }

.offer {
  display: flex;
  flex-direction: column;
  align-items: center;
  gap: .15rem;
  width: calc((100% + .3rem) / var(--across) - .31rem);
  padding: .4rem 0 .3rem;
  border-radius: var(--radius);
  background: var(--card);
  box-shadow: 0 0 0 1px var(--border);
  line-height: 1.1;
  text-align: center;
}

.offer:hover { box-shadow: 0 0 0 1px var(--primary) }
.name { display: flex; flex: 1; align-items: center; gap: .3rem; font-size: .82em }
small { color: var(--muted-foreground); font-size: .68em; line-height: 1.15; white-space: nowrap }

.offers-things .offer { padding-top: 0 }
.offers-things .name { font-size: .72em }
.offer :global(.emblem) { width: 100%; height: auto; aspect-ratio: 3 / 2; border-radius: var(--radius) var(--radius) 0 0 }
.offers-headcounts .name { font-size: 1.05em; font-weight: 600 }

.leaves-none { opacity: .6 }
.leaves-none :global(.emblem) { filter: grayscale(1) }
.offer[aria-pressed=true] { background: var(--primary); box-shadow: 0 0 0 2px var(--primary); color: var(--primary-foreground) }
[aria-pressed=true] small { color: inherit }

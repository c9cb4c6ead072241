.landmarks { display: grid; gap: .5rem; margin: 0; padding: 0; list-style: none }

li {
  display: grid;
  grid-template-columns: 5rem minmax(0, 1fr) auto;
  align-items: center;
  gap: .25rem .5rem;
  padding: .45rem;
  border-radius: var(--radius);
  background: var(--card);
}

.cover { grid-row: span 2; display: block; overflow: hidden; border-radius: 4px }
p { display: grid; margin: 0; line-height: 1.2; overflow-wrap: anywhere }
li .sides { grid-column: 2 / -1; display: flex; width: 100% }
li .sides button { flex: 1; padding-inline: 0 }
.sides [aria-pressed=true] { background: var(--primary); color: var(--primary-foreground) }

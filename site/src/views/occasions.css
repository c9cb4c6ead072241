.occasions { list-style: none; margin: -1rem 0 0; padding: 0 }

.occasion {
  display: grid;
  grid-template-columns: 12.5rem minmax(0, 1fr);
  gap: .75rem 1.25rem;
  padding: 1.1rem 0;
  border-bottom: 1px solid var(--border);
}

.occasion header { display: grid; gap: .2rem; align-content: start; justify-items: start }
h3, p { margin: 0 }
h3 { font-size: 1.08rem; line-height: 1.25 }
.date { color: var(--primary-text); font-size: .82rem; font-weight: 600 }
.share { font-size: .82rem }
.actions { display: flex; flex-wrap: wrap; gap: .1rem; margin-left: -.5rem }
.pager { display: flex; justify-content: center; align-items: center; gap: 1rem; padding: 1.5rem 0; text-align: center }

@media (max-width: 68rem) {
  .occasion { grid-template-columns: minmax(0, 1fr) }
}

.opener { position: fixed; bottom: 1rem; left: 50%; z-index: 2; translate: -50%; border-radius: 2rem; box-shadow: 0 3px 12px #0005 }
.questions { display: flex; flex-direction: column; overflow: hidden; padding: 0; background: var(--panel) }
.answers { display: grid; grid-template-columns: minmax(0, 1fr); gap: 1.1rem; overflow-y: auto; overscroll-behavior: contain; margin: 0; padding: 1.5rem }
.strip { display: grid; margin: 0; padding: .75rem 1.5rem; border-top: 1px solid var(--border); background: var(--card) }

/* A shadow shows that there are more questions below, until the end of the list covers it. */
.answers {
  background:
    linear-gradient(var(--panel), var(--panel)) bottom / 100% 1.25rem no-repeat local,
    linear-gradient(transparent, #0003) bottom / 100% 1.25rem no-repeat;
}

@media (min-width: 50.01rem) {
  .opener { display: none }
}

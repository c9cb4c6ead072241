.opener { position: fixed; bottom: 1rem; left: 50%; z-index: 2; translate: -50%; border-radius: 2rem; box-shadow: 0 3px 12px #0005 }
.questions { background: var(--panel) }
.answers { display: grid; grid-template-columns: minmax(0, 1fr); gap: 1.1rem }
.done { position: sticky; bottom: 0 }

@media (min-width: 50.01rem) {
  .opener { display: none }
}

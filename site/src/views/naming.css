.naming { width: min(27rem, 100vw - 2rem) }
.naming :global(.scene) { border-radius: var(--radius) }
h2 { font-size: 1.25rem }
.name-button { height: auto; max-width: 100%; white-space: normal; overflow-wrap: anywhere; text-align: left }
.name-button:not(.ghost) { background: var(--selected); color: var(--primary-text) }

.dead-end { display: grid; gap: .6rem; padding: 1.25rem; border-radius: calc(var(--radius) * 1.5); background: var(--panel) }
/* A phone's button floats over the bottom of the window. */
.dead-end { scroll-margin: 1rem 0 4rem }
.contradiction { background: var(--destructive-soft) }
.contradiction h3 { color: var(--destructive) }
h3 { margin: 0; font-size: 1.25rem }
p { margin: 0; font-size: 1rem; overflow-wrap: anywhere }
ul { display: grid; gap: .5rem; margin: .3rem 0 0; padding: 0; list-style: none }
ul + p { margin-top: .6rem }
li { display: flex; flex-wrap: wrap; align-items: center; gap: .2rem .75rem }
button { max-width: 100%; height: auto; padding-block: .3rem; line-height: 1.25; white-space: normal; overflow-wrap: anywhere; text-align: left }

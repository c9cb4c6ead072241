@import "stet/look";

@palette { color: #b4532a; gray: warm }

:root {
  --font-heading: "Iowan Old Style", "Palatino Linotype", Georgia, "Liberation Serif", serif;
  --page: light-dark(#fbf7f0, #1b1816);
  --panel: light-dark(#f3ebdd, #241f1b);
  --frost: light-dark(#dce9f5, #22303f);
  --glow: light-dark(#f8e6cf, #392a1f);
  --heart: #d63a4a;
  --photo-paper: light-dark(#fff, #ddd5c8);
  --photo-shadow: 0 1px 3px #3a281450;
}

body { background: var(--page) }

.app { display: grid; grid-template-columns: 21rem minmax(0, 1fr); min-height: 100dvh }

.app > aside {
  position: sticky;
  top: 0;
  display: grid;
  grid-template-columns: minmax(0, 1fr);
  align-content: start;
  gap: 1.25rem;
  height: 100dvh;
  overflow-y: auto;
  padding: 1.4rem 1.25rem;
  border-right: 1px solid var(--border);
  background: var(--panel);
}

.app > main {
  display: grid;
  grid-template-columns: minmax(0, 1fr);
  align-content: start;
  gap: 1rem;
  padding: 1.4rem 1.75rem;
}

h1, h2, h3 { font-family: var(--font-heading); letter-spacing: 0 }
h1, .headline h2 { margin: 0; font-size: 1.7rem }
button:where(:not([class], [role])) { background: var(--card); box-shadow: 0 0 0 1px var(--border) }
/* Stet gives a notice's buttons the color of its text, which is close to that background. */
#notices button { padding-inline: .6rem; color: var(--foreground); text-decoration: none }

#headline { scroll-margin: 1rem }
[role=tabpanel] { padding-top: 1rem }
.tiles { display: grid; grid-template-columns: repeat(auto-fill, minmax(9rem, 1fr)); gap: .8rem; align-items: start }
.cards { display: grid; grid-template-columns: repeat(auto-fill, minmax(14.5rem, 1fr)); gap: 1.5rem 1.25rem; margin-top: 1rem; outline: none }
.cards figure { margin: 0 }
.cards figcaption { display: grid; justify-items: start; gap: .25rem; margin-top: .6rem; color: var(--foreground); font-size: .92rem }
.cards .row { --gap: .2rem }
[data-collect][aria-pressed=true] svg { fill: var(--heart); color: var(--heart) }
.scene { display: block; width: 100%; height: auto; aspect-ratio: 4 / 3 }
.scene.print { filter: sepia(.45) contrast(.92) }

@media (max-width: 50rem) {
  .app { display: block }
  .app > aside { position: static; height: auto; padding: 1rem; border-right: 0 }
  .app > aside > section { display: none }
  .app > main { padding: 1rem 1rem 4rem }
  .toasts { --toasts-inset: auto 1rem 4.5rem auto }
  .tiles { grid-template-columns: repeat(auto-fill, minmax(6.5rem, 1fr)); gap: .6rem }
}

@import "stet/look";

@palette { color: #a8362c; gray: warm }

:root {
  --font-heading: "Iowan Old Style", "Palatino Linotype", Palatino, Georgia, "Liberation Serif", serif;
  --radius: 10px;
  --page: light-dark(#f6eedb, #1c1914);
  --paper: light-dark(#fffcf3, #2a251e);
  --rule: light-dark(#e3d6b8, #463d30);
  --ink: #3b2a1c;
}

html, body { background: var(--page); }

/* Whatever shows a variety or a taste takes its colors from these. */
.is-dawn_blush { --skin: #e2434f; --petals: #f79ab0; }
.is-rusty_monk { --skin: #a85a22; --petals: #e5a070; }
.is-green_vixen { --skin: #7fc41c; --petals: #c9ea86; }
.is-honey_bell { --skin: #f7bb14; --petals: #fbdb6b; }
.is-crowheart { --skin: #7f3690; --petals: #b48bd2; }
.is-frost_nip { --skin: #4fb9d1; --petals: #9fdcec; }
.is-sweet { --taste: #c23a4b; }
.is-sharp { --taste: #3d7a2a; }
.is-bitter { --taste: #653578; }

/* The hill is as large as it can be while all of it stays in the window. */
.app { max-width: max(66rem, (100vh - 8.5rem) * 4 / 3 + 25rem); margin-inline: auto; padding: 0 1.25rem 3rem; }
.masthead { display: flex; align-items: center; gap: 0.5rem; min-height: 3.5rem; }
.masthead h1 { margin: 0; font-size: 1.7rem; white-space: nowrap; }
.tagline { margin: 0.35rem 0 0 0.5rem; color: var(--muted-foreground); font: italic 1rem var(--font-heading); }

.toolbar { display: flex; margin-inline-start: auto; }

main { display: grid; grid-template-columns: minmax(0, 1fr) 21.5rem; align-items: start; gap: 1rem; }
.tree-book tr { --row-background: var(--paper); }
.tree-book { display: grid; grid-column: 1 / -1; gap: 0.5rem; }
.tree-book .entries { max-height: 80vh; }
aside { display: grid; gap: 0.75rem; }

/* Names, stories and customers are a player's own, and may be one long word. */
.order-book, .hill-list, dialog { overflow-wrap: anywhere; }

.sheet { padding: 0.7rem 1rem; border: 1px solid var(--rule); border-radius: 14px; background: var(--paper); }
.sheet h2 { margin: 0; font: 700 1.25rem/1.4 var(--font-heading); }

.stage { position: relative; overflow: hidden; border: 1px solid var(--rule); border-radius: 16px; background: var(--paper); }

/* While a hill is being made, Save stays in view, and so does the hill if the form is beside it. */
.making .masthead { position: sticky; top: 0; z-index: 1; background: var(--page); }
html:has(.making) { scroll-padding-block: 6rem 3rem; }

@media (width > 60rem) {
  .making .stage { position: sticky; top: 3.5rem; }
}

dialog { background: var(--paper); }
dialog h2, dialog h3 { font-family: var(--font-heading); }
.dialog-title { display: flex; align-items: center; justify-content: space-between; gap: 1rem; }
.dialog-title h2 { margin: 0; font-size: 1.6rem; }
dialog.roomy { width: fit-content; max-width: min(64rem, 100vw - 1.5rem); }

@media (max-width: 60rem) {
  .tagline { display: none; }
  main { grid-template-columns: minmax(0, 1fr); gap: 0.6rem; }
  aside { grid-template-columns: repeat(auto-fit, minmax(min(20rem, 100%), 1fr)); align-items: start; }
}

/* On a phone the orders come first, so that the shed can be straight after the hill. The hand goes
   back and forth between those two. */
@media (max-width: 40rem) {
  .app { padding-inline: 0.4rem; }
  .masthead { flex-wrap: wrap; gap: 0; min-height: 3rem; }
  .masthead h1 { font-size: 1.15rem; }
  .making .masthead h1 { flex: 1 1 0; overflow: hidden; text-overflow: ellipsis; }
  aside { display: contents; }
  .order-book { order: -1; }
  .tree-book .entries { max-height: none; }
}

@media (prefers-reduced-motion: reduce) {
  * { animation: none !important; transition: none !important; }
}

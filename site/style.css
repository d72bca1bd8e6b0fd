@import "stet/look";

@palette { color: #e8477f; gray: warm }

:root {
  --font-sans: ui-rounded, system-ui, sans-serif;
  --font-heading: "Cooper Black", Georgia, "DejaVu Serif", serif;
  --radius: 12px;
  --night: #0e272b;
  --tile: #1b464b;
  --cream: #fff3dc;
  --icing: #ff9dbf;
  --gold: #ffc94d;
}

html, body { background: var(--night) }

/* The page is as wide as it can be while the whole river and its controls fit the window. */
main {
  display: grid;
  grid-template-columns: minmax(0, 1fr);
  gap: 8px;
  align-content: center;
  width: min(100% - 24px, max(860px, (100dvh - 170px) * 1200 / 680));
  min-height: 100dvh;
  margin: auto;
  padding: 8px 0;
  color: var(--cream);
  background: none;
}

main > header {
  display: flex;
  flex-wrap: wrap;
  gap: 4px 12px;
  align-items: center;
  justify-content: space-between;
}

[role="tablist"] { gap: 2px; margin: 0; border: 0; box-shadow: none }
[role="tab"] { display: grid; gap: 0; justify-items: center; padding: 3px 8px; font-size: 0.85rem }
[role="tab"] small { color: var(--gold); line-height: 1.1 }
[role="tabpanel"] { display: grid; margin: 0; padding: 0 }

h1 {
  margin: 0;
  font-size: 1.6rem;
  color: var(--icing);

  em { font-size: 0.72em; font-weight: normal; color: var(--cream) }
}

.extras { display: flex; gap: 8px }
button.icon { color: var(--cream); background: var(--tile) }
button.icon:hover { background: #2a6269 }
button.icon[aria-pressed="true"] { color: var(--night); background: var(--gold) }

.advice {
  display: flex;
  gap: 8px;
  align-items: center;
  justify-content: center;
  margin: 0;

  svg { flex: none; color: var(--icing) }
}

#river {
  display: block;
  justify-self: center;
  width: min(100%, max(100dvh - 170px, min(340px, 100dvh - 16px)) * 1200 / 680);
  aspect-ratio: 1200 / 680;
  contain: size;
  cursor: crosshair;
  touch-action: none;
  user-select: none;
  border-radius: 16px;
  box-shadow: 0 6px 28px #0007;
}

#river:focus-visible { outline: 2px solid #fff5; outline-offset: 1px }

@media (max-width: 880px) {
  main { gap: 5px }
  h1 { font-size: 1.25rem }
  .advice { min-height: 2.5em; font-size: 0.8rem; line-height: 1.25 }
}

@media (max-width: 700px) {
  nav { order: 1; width: 100% }
  [role="tab"] { flex: 1; padding: 2px 0; font-size: 0.7rem }
}

/* The canvas turns the counter on its side whenever it's taller than it's wide. */
@media (orientation: portrait) and (max-width: 700px) {
  #river {
    width: min(100%, max(260px, (100dvh - 290px) * 680 / 1200));
    aspect-ratio: 680 / 1200;
  }
}

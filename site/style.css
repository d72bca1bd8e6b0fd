@import "stet/look";

@palette { color: #e8477f; gray: warm }

:root {
  --font-sans: ui-rounded, system-ui, sans-serif;
  --font-heading: "Cooper Black", Georgia, "DejaVu Serif", serif;
  --radius: 12px;
  --night: #0e272b;
  --tile: #1b464b;
  --cream: #fff3dc;
  --icing: #ff9dbf;
  --gold: #ffc94d;
}

html, body { background: var(--night) }

/* The page is as wide as it can be while the whole river and its controls fit the window. The
   river takes whatever height the rest leaves it, and only a very small window scrolls. */
main {
  --width: min(100vw - 24px, max(900px, (100dvh - 170px) * 1200 / 680));
  display: grid;
  grid-template:
    "header" auto
    "river" minmax(180px, calc(var(--width) * 680 / 1200))
    "advice" auto
    "controls" auto / minmax(0, 1fr);
  gap: 8px;
  align-content: safe center;
  width: var(--width);
  height: 100dvh;
  margin: auto;
  padding: 8px 0;
  color: var(--cream);
  background: none;
}

main.rush {
  grid-template:
    "header header" auto
    "chooser orders" auto
    "river river" minmax(180px, calc(var(--width) * 680 / 1200))
    "advice advice" auto
    "controls controls" auto / auto minmax(0, 1fr);
}

main > header {
  grid-area: header;
  display: flex;
  flex-wrap: wrap;
  gap: 4px 12px;
  align-items: center;
  justify-content: space-between;
}

[role="tablist"] { gap: 2px; margin: 0; border: 0; box-shadow: none }

[role="tab"] {
  display: grid;
  gap: 0;
  align-content: start;
  justify-items: center;
  height: auto;
  padding: 3px 8px;
  font-size: 0.85rem;
}

[role="tab"] small { color: var(--gold); line-height: 1.1 }
[role="tab"] .rush-record { font-size: 0.88em; color: var(--icing) }
[role="tabpanel"] { grid-area: river; display: grid; margin: 0; padding: 0; container-type: size }

h1 {
  margin: 0;
  font-size: 1.6rem;
  color: var(--icing);

  em { font-size: 0.72em; font-weight: normal; color: var(--cream) }
}

.extras { display: flex; gap: 8px }
button.icon { color: var(--cream); background: var(--tile) }
button.icon:hover { background: #2a6269 }
button.icon[aria-pressed="true"] { color: var(--night); background: var(--gold) }

.advice {
  grid-area: advice;
  display: flex;
  gap: 8px;
  align-items: center;
  justify-content: center;
  margin: 0;

  svg { flex: none; color: var(--icing) }
}

#river {
  display: block;
  place-self: center;
  width: min(100cqw, 100cqh * 1200 / 680);
  aspect-ratio: 1200 / 680;
  contain: size;
  cursor: crosshair;
  touch-action: none;
  user-select: none;
  border-radius: 16px;
  box-shadow: 0 6px 28px #0007;
}

#river:focus-visible { outline: 2px solid #fff5; outline-offset: 1px }

@media (max-width: 1120px), (max-height: 790px) {
  h1 { font-size: 1.25rem; line-height: 1 }
  h1 em { display: block }
}

@media (max-width: 880px) {
  main { gap: 5px }
  main > header { column-gap: 4px }
  h1 { font-size: 1.05rem }
  [role="tab"] { padding-inline: 6px; font-size: 0.75rem }
  .extras { gap: 4px }
  .advice { min-height: 2.5em; font-size: 0.8rem; line-height: 1.25 }
}

@media (max-width: 720px) {
  [role="tab"] { padding: 2px; font-size: 0.7rem }
}

@media (max-width: 660px) {
  nav { order: 1; width: 100% }
  [role="tab"] { flex: 1; padding-inline: 0 }
}

/* The canvas turns the counter on its side whenever it's taller than it's wide. Its row is never
   shorter than the orders beside it. */
@media (orientation: portrait) and (max-width: 700px) {
  main { grid-template-rows: auto minmax(min-content, calc(var(--width) * 1200 / 680)) auto auto }

  main.rush {
    grid-template:
      "header header" auto
      "chooser chooser" auto
      "river orders" minmax(min-content, calc(var(--width) * 1200 / 680))
      "advice advice" auto
      "controls controls" auto / minmax(0, 1fr) 96px;
  }

  [role="tabpanel"] { min-height: 340px }
  #river { width: min(100cqw, 100cqh * 680 / 1200); aspect-ratio: 680 / 1200 }
}

/* A shorter phone closes up its gaps. */
@media (orientation: portrait) and (max-width: 700px) and (max-height: 799px) {
  main { --width: calc(100vw - 16px); gap: 3px; padding: 3px 0 }
  main > header { row-gap: 0 }
}

/* On a shorter one still, the river leaves room beside it for orders that are wide and low. */
@media (orientation: portrait) and (max-width: 700px) and (max-height: 769px) {
  main.rush { grid-template-columns: minmax(0, 1fr) 134px }
}

/* A phone on its side has no height to spare, so the controls go beside the river. */
@media (orientation: landscape) and (max-height: 520px) {
  main {
    --width: calc(100vw - 16px);
    grid-template:
      "header header" auto
      "river controls" minmax(160px, 1fr)
      "advice controls" auto / minmax(0, 1fr) 250px;
    gap: 4px 10px;
    padding: 4px 0;
  }

  main.rush {
    grid-template:
      "header header" auto
      "river chooser" auto
      "river orders" 1fr
      "river controls" auto
      "advice controls" minmax(2rem, min-content) / minmax(0, 1fr) 296px;
  }

  .advice { min-height: 2.5em; font-size: 0.8rem; line-height: 1.25 }
}

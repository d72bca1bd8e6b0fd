@import "stet/look";
@import "./layouts.css";

@palette { color: #e8477f; gray: warm }

:root {
  --font-sans: ui-rounded, system-ui, sans-serif;
  --font-heading: "Cooper Black", Georgia, "DejaVu Serif", serif;
  --radius: 12px;
  --night: #0e272b;
  --tile: #1b464b;
  --hovered-tile: #2a6269;
  --cream: #fff3dc;
  --icing: #ff9dbf;
  --gold: #ffc94d;
}

html, body { background: var(--night) }
main { color: var(--cream); background: none }

[role="tablist"] { gap: 2px; margin: 0; border: 0; box-shadow: none }

[role="tab"] {
  display: grid;
  gap: 0;
  align-content: start;
  justify-items: center;
  height: auto;
  padding: 3px 8px;
  font-size: 0.85rem;
}

[role="tab"] small { color: var(--gold); line-height: 1.1 }
[role="tab"] .rush-record { font-size: 0.88em; color: var(--icing) }
[role="tabpanel"] { grid-area: river; display: grid; margin: 0; padding: 0; container-type: size }

h1 {
  margin: 0;
  font-size: 1.6rem;
  color: var(--icing);

  em { font-size: 0.72em; font-weight: normal; color: var(--cream) }
}

.extras { display: flex; gap: 8px }
button.icon { color: var(--cream); background: var(--tile) }
button.icon:hover { background: var(--hovered-tile) }
button.icon[aria-pressed="true"] { color: var(--night); background: var(--gold) }

.advice {
  grid-area: advice;
  display: flex;
  gap: 8px;
  align-items: center;
  justify-content: center;
  margin: 0;

  svg { flex: none; color: var(--icing) }
}

#river {
  display: block;
  place-self: center;
  width: min(100cqw, 100cqh * 1200 / 680);
  aspect-ratio: 1200 / 680;
  contain: size;
  cursor: crosshair;
  touch-action: none;
  user-select: none;
  border-radius: 16px;
  box-shadow: 0 6px 28px #0007;
}

#river:focus-visible { outline: 2px solid #fff5; outline-offset: 1px }

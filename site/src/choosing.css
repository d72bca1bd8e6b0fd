.ways { display: flex; padding: 2px; border-radius: 14px; background: var(--tile) }

button {
  gap: 5px;
  min-height: 28px;
  height: 28px;
  padding: 0 10px;
  border: 0;
  font-size: 0.82rem;
  color: var(--cream);
  background: var(--tile);
  box-shadow: none;
}

button:hover { background: var(--hovered-tile) }
button[aria-pressed="true"] { color: var(--night); background: var(--gold) }
button[aria-pressed="false"] :global(svg) { color: var(--icing) }
.short { display: none }

.chooser { grid-area: chooser; display: grid; gap: 3px; align-content: center; width: 7.6rem }
p { margin: 0; font-size: 0.68rem; line-height: 1.1; color: #ffab9f }

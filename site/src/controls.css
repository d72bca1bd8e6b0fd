.controls {
  grid-area: controls;
  display: flex;
  flex-wrap: wrap;
  gap: 6px 18px;
  align-items: center;
}

.slider {
  flex: 1 1 110px;
  gap: 0;
  font-size: 0.85rem;

  span { display: flex; justify-content: space-between }
  b { color: var(--gold); font-variant-numeric: tabular-nums }
  input { width: 100% }
}

.buttons { display: flex; gap: 8px; min-width: 0 }
.toss { flex: 1; min-width: 8rem }

/* A touch screen has wider buttons, which give way before the row overflows. */
.icons { display: flex; gap: inherit; min-width: 0 }
.icons .icon { flex: 0 1 auto; min-width: 2rem }

.take-back {
  flex: none;
  flex-direction: column;
  gap: 1px;
  padding: 0 10px;
  font-size: 0.8rem;
  line-height: 1;
  color: var(--cream);
  background: var(--tile);

  small { font-size: 0.7rem; line-height: 1; color: var(--gold) }
  &:enabled:hover { background: var(--hovered-tile) }
  &:disabled { opacity: 0.65 }
}

.tally {
  display: flex;
  gap: 14px;
  justify-content: space-around;
  margin: 0;
  text-align: center;

  dt { font-size: 0.72rem; font-weight: normal; color: #b5cfd0 }
  dd { margin: 0; font-size: 1.25rem; font-weight: bold; line-height: 1.15 }
  .score { min-width: 4.5rem; padding-left: 12px; border-left: 1px solid #fff3; color: var(--gold) }
}

.controls {
  grid-area: controls;
  display: flex;
  flex-wrap: wrap;
  gap: 6px 18px;
  align-items: center;
}

.slider {
  flex: 1 1 110px;
  gap: 0;
  font-size: 0.85rem;

  span { display: flex; justify-content: space-between }
  b { color: var(--gold); font-variant-numeric: tabular-nums }
  input { width: 100% }
}

.buttons { display: flex; gap: 8px; min-width: 0 }
.toss { flex: 1; min-width: 8rem }

/* A touch screen has wider buttons, which give way before the row overflows. */
.icons { display: flex; gap: inherit; min-width: 0 }
.icons .icon { flex: 0 1 auto; min-width: 2rem }

.take-back {
  flex: none;
  flex-direction: column;
  gap: 1px;
  padding: 0 10px;
  font-size: 0.8rem;
  line-height: 1;
  color: var(--cream);
  background: var(--tile);

  small { font-size: 0.7rem; line-height: 1; color: var(--gold) }
  &:enabled:hover { background: #2a6269 }
  &:disabled { opacity: 0.65 }
}

.tally {
  display: flex;
  gap: 14px;
  justify-content: space-around;
  margin: 0;
  text-align: center;

  dt { font-size: 0.72rem; font-weight: normal; color: #b5cfd0 }
  dd { margin: 0; font-size: 1.25rem; font-weight: bold; line-height: 1.15 }
  .score { min-width: 4.5rem; padding-left: 12px; border-left: 1px solid #fff3; color: var(--gold) }
}

@media (max-width: 700px) {
  .buttons, .tally { flex: 1 1 100% }
  .buttons { gap: 6px }
  .toss { min-width: 7.5rem; padding-inline: 4px }
}

@media (orientation: portrait) and (max-width: 700px) and (max-height: 799px),
  (orientation: landscape) and (max-height: 520px) {
  .controls { gap: 2px 12px }
  .slider { font-size: 0.78rem }
  .tally dt { font-size: 0.66rem }
  .tally dd { font-size: 1.05rem }
}

@media (orientation: landscape) and (max-height: 520px) {
  .controls { align-content: space-evenly }
  .buttons, .tally { flex: 1 1 100%; gap: 4px }
  .buttons { justify-content: center }
  :global(main:not(.rush)) .buttons { flex-wrap: wrap }
  .toss { min-width: 6.75rem; padding-inline: 4px; font-size: 0.875rem }
  .take-back { padding-inline: 4px; font-size: 0.75rem }
  .tally .score { min-width: 3.5rem; padding-left: 6px }
}

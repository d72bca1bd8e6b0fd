.controls {
  display: flex;
  flex-wrap: wrap;
  gap: 6px 18px;
  align-items: center;
}

.slider {
  flex: 1 1 110px;
  gap: 0;
  font-size: 0.85rem;

  span { display: flex; justify-content: space-between }
  b { color: var(--gold); font-variant-numeric: tabular-nums }
  input { width: 100% }
}

.buttons { display: flex; gap: 8px }
.toss { flex: 1; min-width: 9.5rem }

.tally {
  display: flex;
  gap: 14px;
  justify-content: space-around;
  margin: 0;
  text-align: center;

  dt { font-size: 0.72rem; font-weight: normal; color: #b5cfd0 }
  dd { margin: 0; font-size: 1.25rem; font-weight: bold; line-height: 1.15 }
  .score { min-width: 4.5rem; padding-left: 12px; border-left: 1px solid #fff3; color: var(--gold) }
}

@media (max-width: 700px) {
  .buttons, .tally { flex: 1 1 100% }
}

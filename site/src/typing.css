label { display: flex; flex: none; gap: 6px; align-items: center; font-size: 0.85rem }

input {
  flex: 1;
  width: 2.4rem;
  min-height: 28px;
  height: 28px;
  padding: 0 2px;
  font-weight: bold;
  text-align: center;
  color: var(--gold);
}

/* Only the doughnuts scroll, so that the score and the buttons stay in view. */
.box {
  display: grid;
  grid-template: auto minmax(120px, 1fr) auto / minmax(0, 1fr);
  width: min(840px, 100vw - 16px);
  max-width: none;
  max-height: calc(100dvh - 16px);
  padding: 18px 22px;
  border: 0;
  color: #4a1d2b;
  background: repeating-linear-gradient(90deg, #ffb9d0 0 26px, #ffc6d9 26px 52px);
}

header, footer {
  display: flex;
  flex-wrap: wrap;
  gap: 8px;
  align-items: center;
  justify-content: space-between;
  margin: 0;
  padding: 0;
}

header { outline: none }
h2 { margin: 0; font-family: var(--font-heading); font-size: 1.5rem }
p { margin: 0 }
footer p { flex: 1 1 14rem; font-size: 0.82rem }
.best { font-size: 0.82rem }
.rating { font-size: 2.6rem; line-height: 1; color: #b81d57 }

ol {
  display: grid;
  grid-template-columns: repeat(4, minmax(0, 1fr));
  gap: 2px;
  margin: 12px 0;
  padding: 0;
  border: 5px solid #d9628d;
  border-radius: 6px;
  background: #f3bccd;
  list-style: none;
  overflow-y: auto;
}

li {
  display: grid;
  align-content: start;
  justify-items: center;
  margin: 0;
  padding: 6px 10px 9px;
  background: #fff7f3;
  box-shadow: inset 0 3px 8px #b81d5718;
}

small { color: #7d5560 }
.faces { display: grid; grid-template-columns: 1fr 1fr; gap: 4px; margin-bottom: 5px }
figure { display: grid; gap: 1px; justify-items: center; margin: 0 }
canvas { width: 100%; max-width: 76px; filter: drop-shadow(1px 3px 2px #4a1d2b55) }
figcaption { margin: 0; padding: 0 7px; border-radius: 9px; font-size: 0.78rem; color: inherit }
.worse figcaption { font-weight: bold; box-shadow: 0 0 0 1.5px #b81d57 }
.absent { background: #f7e1e5 }
.absent canvas { opacity: 0.55; filter: none }

.verdict { padding: 1px 10px; border-radius: 12px; font-size: 0.85rem; white-space: nowrap }
.raw { background: #e9e2d2 }
.pale { background: #f7e2b0 }
.golden { background: var(--gold); font-weight: bold }
.dark { background: #8a4a1c; color: #fff }
.burnt { background: #2a1a14; color: #fff }
.served { font-weight: bold }
.blond { background: #f7e2b0 }
.toasty { background: #a05c22; color: #fff }
.spare { outline: 1px dashed #7d5560 }

.help {
  --border: #fff3;
  --muted-foreground: var(--cream);
  width: min(780px, 100vw - 16px);
  max-width: none;
  color: var(--cream);
  background: var(--tile);
}

h2 { font-family: var(--font-heading); font-size: 1.5rem; color: var(--icing); outline: none }
p { margin: 10px 0; color: inherit }

h3 {
  display: flex;
  gap: 8px;
  align-items: center;
  margin: 0;
  padding-top: 14px;
  border-top: 1px solid #fff3;
  color: var(--icing);
}

.scale {
  display: flex;
  justify-content: space-between;
  padding: 5px 14px;
  border-radius: 20px;
  font-weight: bold;
  color: #28160a;
  background: linear-gradient(90deg, #faf2dc, #f2d08a, #d0802c, #703818, #221612);

  span { flex: 1 }
  span:nth-child(2) { text-align: center }
  span:last-child { text-align: right; color: #fff }
}

ul, .keys {
  display: grid;
  gap: 8px 24px;
  margin: 14px 0;
  padding: 14px 0 0;
  border-top: 1px solid #fff3;
  font-size: 0.88rem;
}

ul { grid-template-columns: repeat(auto-fit, minmax(min(17rem, 100%), 1fr)) }
.keys { grid-template-columns: repeat(3, 1fr); row-gap: 0; padding-top: 0 }
li { display: flex; gap: 8px; align-items: center; margin: 0 }
li :global(svg) { flex: none; color: var(--gold) }
button { width: 100% }

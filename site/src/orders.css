.orders {
  grid-area: orders;
  z-index: 1;
  display: grid;
  grid-template-columns: repeat(6, minmax(0, 1fr));
  gap: 4px;
  margin: 0;
  padding: 0;
  list-style: none;
}

li {
  display: grid;
  grid-template:
    "portrait name" auto
    "portrait clock" auto
    "shade shade" auto
    "plates plates" auto / 42px minmax(0, 1fr);
  align-content: center;
  align-items: center;
  margin: 0;
  padding: 0 1px;
  border: 2px solid transparent;
  border-radius: 10px;
  font-size: 0.68rem;
  line-height: 1.25;
  text-align: center;
  white-space: nowrap;
  color: #3a2118;
  background: var(--cream);
}

.name { grid-area: name }
.clock { grid-area: clock; font-size: 1.4em; line-height: 1.25rem }
.shade { grid-area: shade; border-radius: 8px; font-weight: bold; color: #28160a }
.toasty { color: #fff }
.plates { grid-area: plates; display: flex; justify-content: space-evenly; padding: 2px 0 1px }
.plate { display: flex; gap: 3px; align-items: center; font-size: 0.62rem; line-height: 1 }
i { width: 14px; height: 14px; border: 1px dashed #9c8873; border-radius: 50% }
.received i { border-width: 5px; border-style: solid; box-shadow: 0 0 0 1px #60300a99 }

.fretting { border-color: #e5341f; background: #ffddd2 }
.fretting .clock { color: #b81d0c }
.served { background: #d5f2cf }
.gone { border: 2px dashed #476b6e; color: #b5cfd0; background: none }
.served .clock, .gone .clock { font-size: 1em }

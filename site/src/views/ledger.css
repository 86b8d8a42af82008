.ledger { right: 0.8em; }

header { display: flex; align-items: center; gap: 0.3em; }
h2 { margin: 0 auto 0 0; font: italic 600 1.35em / 1.1 var(--font-heading); }

b { font-variant-numeric: tabular-nums; }
.figures { display: flex; flex-wrap: wrap; column-gap: 0.3em; justify-content: space-between; white-space: nowrap; }
.cakes b { color: #ffb0cf; }
.hungry { color: #fff1dcb8; }

figure { display: grid; grid-template-columns: auto 1fr; gap: 0.3em 0.5em; margin: 0; }
figcaption { grid-column: 1 / -1; margin: 0; color: #fff1dcb8; font-size: 1em; }
.axis { display: grid; align-items: center; justify-items: end; color: #fff1dcb8; font-size: 0.85em; }

figure svg {
  width: 100%;
  height: 3em;
  background: linear-gradient(#fff1dc0c 49%, #fff1dc50 0 51%, #fff1dc0c 0);
}

.compared { grid-template-columns: auto auto 1fr; }
.compared svg { height: 2.4em; }
.run { align-self: center; }

path { stroke: var(--ink); stroke-width: 0.8; }
.crowded path { stroke-width: 1; }

ul { grid-column: 1 / -1; display: flex; justify-content: space-between; margin: 0; padding: 0; list-style: none; }
li { margin: 0; color: var(--ink); }

.ink-hunch { --ink: var(--gold); }
.ink-imitation { --ink: var(--blue); }
.ink-coin_toss { --ink: var(--cream); }
.ink-decoy { --ink: var(--scarlet); }

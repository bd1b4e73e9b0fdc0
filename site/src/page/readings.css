.bar { height: 6px; overflow: hidden; border-radius: 3px; background: #b5403f; }
.bar div { height: 100%; background: #a8e2ff; }

.ledger { display: grid; grid-template-columns: auto 1fr; gap: 0; font-variant-numeric: tabular-nums; }
.ledger dt { color: var(--muted-foreground); font: inherit; }
.ledger dd { margin: 0; text-align: right; }

/* It keeps its height, so that the buttons below don't jump as the pointer moves. */
.cell-reading {
  flex: none;
  box-sizing: content-box;
  height: 2.8em;
  margin: -0.7rem -1rem;
  padding: 0.5rem 1rem;
  font-size: 0.82rem;
  line-height: 1.4;
  font-variant-numeric: tabular-nums;
}

.cell-reading p { margin: 0; }

/* A finger's reading stops at the panel's edges, which are past its padding. */
.in-sight { position: sticky; inset-block: -1rem; z-index: 1; background: #070b1a; box-shadow: 0 0 0 1px #2a4a80; }

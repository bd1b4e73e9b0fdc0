/* It belongs to the panel, but lies under the planet wherever there's room. */
.timeline {
  container-type: inline-size;
  position: absolute;
  inset: auto auto 0 0;
  width: calc(100% - var(--panel-width));
  height: var(--timeline-height);
  grid-template: auto minmax(0, 1fr) auto / 100%;
  padding: 0.4rem 1rem;
  border: solid #1b2440;
  border-width: 1px 0 0;
  background: linear-gradient(#0a1026, #070b1a);
  font-variant-numeric: tabular-nums;
  user-select: none;
}

.timeline header { display: grid; grid-template: "when figures buttons" 2.5rem / 12.5rem 1fr auto; align-items: center; }
.when { grid-area: when; display: flex; align-items: center; gap: 0.5rem; margin: 0 0.3rem 0 0; }
.clock { font-size: 1.9rem; font-weight: 300; line-height: 1; }

.when small { color: var(--muted-foreground); font-size: 0.8rem; line-height: 1.05; }
.past .when, .past .when small { color: var(--past); }
.buttons { grid-area: buttons; display: flex; gap: 4px; }
.buttons button { min-height: 2.25rem; padding-inline: 0.75rem; }
.buttons .start:enabled { background: var(--past); color: #1a1405; }

.timeline dl { grid-area: figures; display: grid; grid-template-columns: repeat(2, minmax(0, 11.5rem)); gap: 0; margin: 0; white-space: nowrap; }
.timeline dt { color: var(--muted-foreground); font: inherit; font-size: 0.72rem; line-height: 1.1; }
.timeline dd { margin: 0; line-height: 1.25; }
.figure { font-size: 1.1rem; }
.before { margin-left: 0.45rem; color: #b9b0e6; font-size: 0.8rem; }

@container (width < 730px) {
  .timeline header { grid-template: "when buttons" 2.25rem "figures figures" 2rem / 1fr auto; row-gap: 3px; }
  .clock { font-size: 1.5rem; }
  .figure { font-size: 0.95rem; }
  .buttons button { padding-inline: 0.6rem; }
  .timeline dd { line-height: 1.1; }
}

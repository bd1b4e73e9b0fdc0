/* The axes line up with the layers, between the seasons above and the times below. */
.graph { --above: 15px; --below: 27px; display: grid; grid-template: 100% / 1rem minmax(0, 1fr) 1.9rem; color: var(--muted-foreground); font-size: 0.7rem; line-height: 1; }
.plot { position: relative; display: grid; grid-template: var(--above) minmax(0, 1fr) 12px 15px / 100%; outline: none; cursor: ew-resize; touch-action: pan-y; }
.plot:focus-visible .layers { outline: 2px solid #a8e2ff; }
.depth-axis, .diamond-axis { margin: var(--above) 0 var(--below); }
.depth-axis { writing-mode: vertical-lr; text-align: center; }
.diamond-axis { display: flex; flex-direction: column; justify-content: space-between; color: #dff4ff; text-align: right; }

.seasons { display: flex; margin-bottom: 2px; }
.seasons span { overflow: hidden; border-bottom: 2px solid; text-overflow: ellipsis; line-height: 11px; }
.seasons .autumn { color: #e0a070; }
.seasons .winter { color: #8fb8f0; }
.seasons .spring { color: #86cfa4; }
.seasons .summer { color: #e6d27a; }

.layers { position: relative; overflow: hidden; border-radius: 0 0 4px 4px; background: #03040c; box-shadow: 0 0 0 1px #1b2440; }
.layers canvas { position: absolute; max-width: none; height: 100%; }
.layers svg { position: absolute; width: 100%; height: calc(100% - 2px); top: 1px; overflow: visible; }
.layers polyline { fill: none; stroke-linejoin: round; stroke-linecap: round; vector-effect: non-scaling-stroke; }
/* A line shows on the dark colors, and its casing on the bright ones. */
.casing { stroke: #03040c99; stroke-width: 4; }
.before-casing { stroke: #03040c8f; stroke-width: 2.6; }
.before-line { stroke: #e4deff; stroke-opacity: 0.75; stroke-width: 1.2; stroke-dasharray: 3 4; }
.diamond-line { stroke: #eaf8ff; stroke-width: 1.6; }

/* The line's label is beside its end, on the sides that have more room. */
.tag { position: absolute; padding: 1px 3px; translate: var(--across, 5px) var(--up, calc(-100% - 4px)); border-radius: 3px; background: #03040cb3; color: #eaf8ff; }
.tag.leftward { --across: calc(-100% - 5px); }
.tag.downward { --up: 4px; }

/* Each kind of deed has a lane of its own, so that one never hides another. */
.deeds { position: relative; margin-top: 2px; border-radius: 2px; background: #ffffff0a; }
.deed { position: absolute; min-width: 3px; height: 3.4px; translate: -50%; border-radius: 1px; }
.by-chart { top: 0; background: #5cc4ff; }
.by-climate { top: 3.3px; background: #ffa24d; }
.by-touch { top: 6.6px; background: #ff7ac6; }

.ticks { position: relative; }
.ticks span { position: absolute; bottom: 0; padding-top: 4px; translate: -50%; background: linear-gradient(#4a5878, #4a5878) top / 1px 3px no-repeat; }

.needle { position: absolute; inset-block: var(--above) 15px; width: 1px; translate: -50%; background: currentcolor; color: #eaf8ff; }
.needle::before { content: ""; position: absolute; top: -4px; left: 50%; width: 7px; height: 7px; translate: -50%; rotate: 45deg; background: currentcolor; box-shadow: 0 0 0 1px #03040c; }
.needle.past { width: 2px; color: var(--past); box-shadow: 0 0 0 1px #03040c99, 0 0 10px 1px #ffd16699; }
.needle.past::before { top: -5px; width: 10px; height: 10px; }

.key { display: flex; flex-wrap: wrap; gap: 0 min(1.1rem, 1.8cqw); margin: 0; padding: 0; list-style: none; color: var(--muted-foreground); font-size: 0.7rem; line-height: 1.2; }
.key li { display: flex; align-items: center; gap: 0.3em; margin: 0; }
.key i { width: min(1.6rem, 3.5cqw); }
.key .ramp { height: 7px; border-radius: 2px; }
.key .rich { background: linear-gradient(to right, #1c1f63, #14767f, #4fbb62, #f2f29b); }
.key .hot { background: linear-gradient(to right, #1560a0, #8a2c80, #d86020, #f5eebb); }
.key .stroke { border-top: 2px solid #eaf8ff; }
.key .faint { border-top: 2px dotted #e4deff99; }
.key [class^=by-] { width: 7px; height: 7px; border-radius: 1px; }
.key .lead { margin-left: auto; }

@container (width < 480px) {
  .key, .seasons { font-size: 0.64rem; }
  .key .lead { display: none; }
}

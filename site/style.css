@import "stet/look";

@palette { color: #4db4e6 }

:root { --font-size: 14px; --spacing: 3.5px; }
main.dark { --secondary: #151d38; --muted: #151d38; --accent: #22305a; --popover: #0d142b; --card: #0d142b; --muted-foreground: #9fadc9; }
main button[aria-pressed=true] { background: #2a4a80; color: white; }
main button[aria-pressed=true]:disabled { opacity: 0.85; }
dialog h2:focus { outline: none; }
html, body { height: 100%; overflow: hidden; background: #03040c; }

main { --past: #ffd166; --panel-width: 340px; --timeline-height: 200px; position: relative; height: 100dvh; display: grid; grid-template: 100% / minmax(0, 1fr) var(--panel-width); }

/* The stage */

.stage { position: relative; margin-bottom: var(--timeline-height); overflow: clip; user-select: none; }
.stage canvas { position: absolute; inset: 0; width: 100%; height: 100%; touch-action: none; cursor: crosshair; }
.stage canvas:focus-visible { outline: 2px solid #a8e2ff; outline-offset: -2px; }

/* Any part of the picture can be bright, so words never lie straight on it. */
.stage hgroup, .tools p, #stage-keys, .notice { padding: 0.25rem 0.55rem; border-radius: var(--radius); background: #070b1adb; }

#stage-keys { display: none; position: absolute; top: 4rem; right: 1rem; max-width: 10rem; margin: 0; color: #c8d6ee; font-size: 0.88rem; text-align: right; pointer-events: none; }
canvas:focus-visible + #stage-keys { display: block; }
.stage hgroup { position: absolute; top: 1rem; left: 1rem; pointer-events: none; }
.stage h1 { font: 400 1.75rem/1.2 Georgia, serif; letter-spacing: 0.02em; }
.stage hgroup p { color: #9fadc9; }
.stage hgroup .weather { max-width: 14rem; margin-top: 0.5rem; color: #dcebff; }
.stage > footer { position: absolute; inset: auto 1rem 1rem; display: flex; flex-wrap: wrap; gap: 0.5rem; justify-content: space-between; align-items: end; pointer-events: none; }
.stage > footer button { pointer-events: auto; }
.tools { display: grid; gap: 0.4rem; justify-items: start; }
.tools p { max-width: 15rem; margin: 0; color: #c8d6ee; font-size: 0.88rem; }
.tools p.past { color: var(--past); }
.stage.past::after { content: ""; position: absolute; inset: 0; box-shadow: inset 0 0 0 2px var(--past), inset 0 0 2.5rem #ffd16630; pointer-events: none; }
.stage .about { position: absolute; top: 1rem; right: 1rem; }
.notice { position: absolute; inset: 45% 1rem auto; width: fit-content; margin-inline: auto; text-align: center; }

/* The panel */

aside {
  display: flex;
  flex-direction: column;
  gap: 0.7rem;
  padding: 1rem;
  overflow-y: auto;
  background: #070b1a;
  border-left: 1px solid #1b2440;
}

aside:has(.in-sight) { scroll-padding-block: 3.5rem; }
aside section { display: grid; gap: 0.35rem; }
aside h2 { display: flex; justify-content: space-between; align-items: baseline; font-size: 0.95rem; }
aside h2 small { font-weight: 400; }
aside .segmented { display: flex; width: 100%; }
aside .segmented button { flex: 1; }
.lenses { grid-template-columns: auto 1fr; align-items: center; column-gap: 0.8rem; }
.lenses h2 { margin: 0; }
.lenses button { padding-inline: 0.4rem; }
.legend { grid-column: 1 / -1; min-height: 2.8em; margin: 0; font-size: 0.82rem; line-height: 1.4; }
.button-row { display: grid; grid-template-columns: repeat(3, 1fr); gap: 4px; }
.climate-heading { display: flex; justify-content: space-between; align-items: center; }
.climate-heading h2 { margin: 0; }
/* These widths are fixed, so that nothing moves as the seconds count down. */
.snap { width: 11.5em; padding-inline: 0; white-space: nowrap; }
#snap-left { width: 2.1em; text-align: right; font-variant-numeric: tabular-nums; }
.slider { display: grid; grid-template-columns: 5.6rem minmax(0, 1fr) 2.6rem; align-items: center; gap: 0.4rem; }
.slider .number { text-align: right; color: var(--muted-foreground); }

/* A phone has no room for the timeline under the planet, so there it scrolls with the panel. */
@media (max-width: 700px) and (orientation: portrait), (max-height: 500px) and (orientation: landscape) {
  .stage { margin-bottom: 0; }
  aside .timeline { position: static; flex: none; width: auto; height: 222px; margin: -1rem -1rem 0; border-width: 0 0 1px; }
}

/* A tall one can show the whole chart under the planet, so the timeline comes after that. */
@media (max-width: 700px) and (orientation: portrait) and (min-height: 780px) {
  aside .timeline { order: 1; margin-top: 0; border-width: 1px 0; }
  aside > :nth-last-child(-n + 3) { order: 2; }
}

@media (max-width: 700px) and (orientation: portrait) {
  main { grid-template: min(135vw, 62dvh) minmax(0, 1fr) / 100%; }
  aside { border-left: 0; border-top: 1px solid #1b2440; }
  .stage hgroup { top: 0.4rem; left: 0.5rem; padding: 0.15rem 0.4rem; }
  .stage h1 { font-size: 1.25rem; }
  .stage hgroup p { display: none; }
  .stage hgroup .weather { display: block; max-width: calc(100vw - 5rem); margin: 0; font-size: 0.85rem; line-height: 1.2; }
  .stage .about { top: 0.6rem; right: 0.6rem; }
  .stage > footer { inset: auto 0.5rem 0.5rem; }
  .tools { display: contents; }
  .tools p { position: absolute; bottom: calc(100% + 0.25rem); max-width: none; padding: 0.1rem 0.4rem; }
}

/* A phone held sideways has only thin strips above and below the planet, for the words and buttons. */
@media (max-height: 500px) and (orientation: landscape) {
  .stage hgroup { top: 0.25rem; left: 0.25rem; max-width: min(100% - 3.5rem, 17rem); padding: 0.1rem 0.35rem; font-size: 0.8rem; line-height: 1.2; }
  .stage h1 { display: inline; margin-right: 0.5rem; font-size: 1rem; line-height: 1; }
  .stage hgroup p { display: none; }
  .stage hgroup .weather { display: inline; font: inherit; }
  .stage .about { top: 0.25rem; right: 0.25rem; }
  .stage > footer { inset: auto 0.25rem 0.25rem; gap: 0.15rem; }
  .stage > footer button { padding-inline: 0.6rem; font-size: 0.88rem; }
  .stage > footer svg { display: none; }
  .tools { gap: 0.15rem; }
  .tools p { position: absolute; bottom: calc(100% + 0.15rem); }
  .tools p, #stage-keys { max-width: none; padding: 0.1rem 0.35rem; font-size: 0.8rem; line-height: 1.2; }

  /* The keys' help takes the hint's place. */
  #stage-keys { inset: auto auto 3.15rem 0.25rem; }
  canvas:focus-visible ~ footer p { display: none; }
}

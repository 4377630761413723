@import "stet/look";

@palette { color: #5aa9e6; gray: cool }

:root {
  --radius: 10px;
  --font-heading: "Iowan Old Style", "Palatino Linotype", Palatino, Georgia, serif;
  --night: #0e1530;
  --panel: #19234a;
  --panel-edge: #2e3b70;
}

/* The page is always dark, so these tint the look's dark colors to match the night. */
.carousel {
  --background: var(--night);
  --card: var(--panel);
  --popover: var(--panel);
  --secondary: var(--panel);
  --muted: #222e5c;
  --accent: var(--panel-edge);
  --border: var(--panel-edge);
  --input: #46548f;
  --muted-foreground: #aab7de;
}

html, body, .carousel { background: var(--night) }

/* A phone would otherwise wash the whole picture in blue at each tap. */
html { -webkit-tap-highlight-color: transparent }

.carousel {
  display: grid;
  grid-template: auto minmax(0, 1fr) / minmax(0, 1fr);
  gap: 12px;
  height: 100dvh;
  min-height: 36rem;
  max-width: 110rem;
  margin: auto;
  padding: 12px 16px 16px;
}

.masthead { display: flex; flex-wrap: wrap; align-items: center; gap: 8px 16px }
.masthead h1 { margin: 0 auto 0 0; font-size: 1.7rem; font-weight: 600 }

.rinks small { color: inherit; opacity: 0.75 }
.numbers, .extras { display: flex; align-items: center; gap: 4px }

/* The field takes just the number's room, and its buttons hang below, so nothing moves under a finger. */
.puzzle-number { position: relative; width: 4.8rem; font-variant-numeric: tabular-nums }
.puzzle-number > button, .puzzle-number input { width: 100%; min-width: 0; padding-inline: 0; text-align: center }
.puzzle-number > button { border: 1px solid var(--input); background: none }
.puzzle-number form { display: block; outline: none }

.puzzle-number .panel {
  position: absolute;
  z-index: 1;
  top: calc(100% + 6px);
  left: calc(50% - 4.75rem);
  display: grid;
  grid-template-columns: 1fr 1fr;
  gap: 6px;
  width: 9.5rem;
  padding: 8px;
  border: 1px solid var(--input);
  border-radius: 16px;
  background: var(--panel);
  --secondary: var(--panel-edge);
}

.puzzle-number .panel p { grid-column: span 2; margin: 0 }
.puzzle-number .panel button { min-height: 44px; padding-inline: 0 }

main {
  display: grid;
  grid-template: "stage side" minmax(0, 1fr) "toolbar side" auto / minmax(0, 1fr) clamp(19rem, min(52dvh, 34vw), 30rem);
  gap: 12px 16px;
}

.stage { grid-area: stage; position: relative }

.stage canvas { position: absolute; inset: 0; width: 100%; height: 100%; border-radius: 18px }

/* A swipe up or down scrolls the page, unless Stage holds it back for the ice. */
#ice { touch-action: pan-y; cursor: pointer }
#ice.dragging { cursor: grabbing }

.toolbar { grid-area: toolbar; display: flex; flex-wrap: wrap; justify-content: space-between; gap: 8px }
.toolbar button { min-width: 44px; min-height: 44px }
.toolbar .segmented button { min-height: 38px }

.turning, .actions { display: flex; align-items: center; gap: 4px }
.turning strong { width: 6rem; font: 600 1.25rem var(--font-heading); text-align: center }

.segmented { background: var(--panel) }
.segmented [aria-pressed="true"], .suppose[aria-pressed="true"] { background: #e8f1ff; color: var(--night) }

aside { grid-area: side; display: flex; flex-direction: column; gap: 12px; min-height: 0 }

/* In a short window, the charts shrink to make room for a long hint. */
.hours {
  display: grid;
  grid-template-columns: repeat(2, minmax(0, 1fr));
  grid-auto-rows: minmax(0, 1fr);
  gap: 8px;
  min-height: 0;
}

.hour {
  display: grid;
  grid-template: auto minmax(0, 1fr) / auto auto;
  justify-content: stretch;
  align-items: baseline;
  gap: 2px 4px;
  padding: 5px 9px 9px;
  border: 2px solid transparent;
  border-radius: 16px;
  background: var(--panel);
  transition: border-color 0.2s;
}

.hour:hover { border-color: var(--panel-edge) }
.hour[aria-pressed="true"] { border-color: var(--hour) }
.hour strong { color: var(--hour); font: 600 1.1rem var(--font-heading) }
.hour small { color: var(--muted-foreground); text-align: end; white-space: nowrap }
.hour small.broken { color: #ff8b9a; font-weight: 600 }

/* Containment keeps a canvas's own pixel size from feeding back into the layout. */
.hour canvas {
  grid-column: span 2;
  width: 100%;
  max-height: 100%;
  aspect-ratio: 1;
  object-fit: contain;
  contain: size;
}

.message {
  flex: 1 0 auto;
  display: flex;
  flex-direction: column;
  gap: 8px;
  padding: 14px 16px;
  border-radius: 16px;
  background: var(--panel);
}

.message h2 { margin: 0; font: 600 1.35rem var(--font-heading) }
.message p { margin: 0; color: #d3ddf7; font-size: 0.95rem; line-height: 1.45 }

.choices { display: flex; flex-wrap: wrap; gap: 6px; margin-top: 4px; --secondary: var(--panel-edge) }
.hour-button { border: 1px solid var(--hour); background: none; color: var(--hour) }
.hour-button[aria-pressed="true"] { background: var(--hour); color: var(--night) }

/* A trial is at the top of the message, where the rest of it can't move the endings. */
.trial { display: grid; grid-template-columns: minmax(0, 1fr) auto; gap: 2px 6px; padding-bottom: 10px; border-bottom: 1px solid var(--input) }
.trial h3 { margin: 0; color: #ffd95e; font: 600 1.1rem var(--font-heading) }
.trial p { grid-column: 1 }
.trial p.broken { color: #ff8b9a; font-weight: 600 }
.trial .hour-button { grid-area: 1 / 2 / span 2; align-self: center; min-height: 44px }
.endings { grid-column: span 2 }
.endings button { flex: 1; min-height: 44px }

/* A warning lies over the title, since the usual corner has a hint's buttons. */
.toasts { --toasts-inset: 0 auto auto 8px; width: 17.75rem }

.help { width: min(40rem, 100% - 24px); max-width: none; line-height: 1.45 }
.help h2 { font: 600 1.6rem var(--font-heading); outline: none }
.help ul { margin: 0; padding-left: 1.2rem }
.help strong, .message strong { color: #ffd95e }
.help .shortcuts { display: grid; grid-template-columns: repeat(auto-fit, minmax(11rem, 1fr)); gap: 0 24px }

@media (max-height: 760px) {
  main { grid-template-columns: minmax(0, 1fr) clamp(19rem, min(49dvh, 34vw), 30rem) }
  .hour strong { font-size: 1rem }
  .hour small { font-size: 0.75rem }
  .message { gap: 4px; padding: 10px 14px }
  .message h2 { font-size: 1.15rem }
  .message p { font-size: 0.875rem; line-height: 1.35 }
  .choices button { padding-inline: 8px }
}

/* On a narrow screen everything is in one column, and the page scrolls. */
@media (max-width: 860px), (max-aspect-ratio: 1) {
  .carousel { height: auto; gap: 8px; padding: 8px }
  main { grid-template: "stage" "toolbar" "side" / minmax(0, 1fr); gap: 8px }
  .stage { height: min(100vw - 16px, max(58dvh, 18rem)) }
  aside { gap: 8px }
  .hours { grid-template-columns: repeat(4, minmax(0, 1fr)); gap: 4px }
  .message { flex: none; min-height: 9rem }
  .toasts { --toasts-inset: auto 12px 8px auto }

  /* A message that points at the ice has to be in sight along with it. */
  .message:has(.choices, .trial) { order: -1 }

  /* A trial's endings leave little room, so the message is tighter, and its button is beside it. */
  .message:has(.endings) { display: grid; grid-template-columns: minmax(0, 1fr) auto; gap: 2px 0; padding: 8px 12px }
  .message:has(.endings) h2 { font-size: 1.1rem }
  .message:has(.endings) p { grid-column: 1; font-size: 0.875rem; line-height: 1.35 }
  .message:has(.endings) > .choices { grid-area: 2 / 2 / span 2; align-items: center; margin: 0 0 0 6px }
  .trial { grid-column: span 2; padding-bottom: 6px; margin-bottom: 2px }
}

@media (max-width: 640px) {
  .masthead { gap: 6px 4px }
  .masthead h1 { font-size: 1.2rem }
  .masthead .icon { background: none }
  .numbers, .extras { gap: 0 }
  .puzzle-number { width: 4.2rem }
  .puzzle-number > button { font-size: 0.875rem }
  .rinks { order: 1; width: 100% }
  .rinks button { flex: 1; padding-inline: 4px }

  .toolbar { gap: 6px }
  .tools { flex: 1 0 60% }
  .tools button { flex: 1 }
  .tools button, .suppose { gap: 4px; padding-inline: 6px; font-size: 0.875rem }
  .suppose { padding-inline: 10px }
  .turning strong { display: none }

  .hour { grid-template-columns: minmax(0, 1fr); gap: 0; padding: 3px 1px 4px; border-radius: 12px }
  .hour strong { font-size: 0.95rem; text-align: center }
  .hour small { font-size: 0.7rem; text-align: center }
  .hour canvas { grid-column: auto }
}

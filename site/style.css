@import "stet/look";

@palette { color: #5aa9e6; gray: cool }

:root, .carousel {
  --radius: 10px;
  --font-heading: "Iowan Old Style", "Palatino Linotype", Palatino, Georgia, serif;
  --night: #0e1530;
  --panel: #19234a;
  --panel-edge: #2e3b70;
  --background: var(--night);
  --card: var(--panel);
  --popover: var(--panel);
  --secondary: var(--panel);
  --muted: #222e5c;
  --accent: var(--panel-edge);
  --border: var(--panel-edge);
  --input: #46548f;
  --muted-foreground: #aab7de;
}

html, body, .carousel { background: var(--night) }

.carousel {
  display: grid;
  grid-template: auto minmax(0, 1fr) / minmax(0, 1fr);
  gap: 12px;
  height: 100dvh;
  min-height: 36rem;
  max-width: 110rem;
  margin: auto;
  padding: 12px 16px 16px;
}

.masthead { display: flex; flex-wrap: wrap; align-items: center; gap: 8px 16px }
.masthead h1 { margin: 0 auto 0 0; font-size: 1.7rem; font-weight: 600 }

.rinks small { color: inherit; opacity: 0.75 }
.numbers { display: flex; align-items: center }
.numbers span { min-width: 4.2rem; text-align: center; font-variant-numeric: tabular-nums }

main {
  display: grid;
  grid-template: "stage side" minmax(0, 1fr) "toolbar side" auto / minmax(0, 1fr) clamp(19rem, 52dvh, 30rem);
  gap: 12px 16px;
}

.stage { grid-area: stage; position: relative }

.stage canvas { position: absolute; inset: 0; width: 100%; height: 100%; border-radius: 18px }
#ice { touch-action: none; cursor: pointer }
#ice.dragging { cursor: grabbing }

.toolbar { grid-area: toolbar; display: flex; flex-wrap: wrap; justify-content: space-between; gap: 8px }
.toolbar button { min-width: 44px; min-height: 44px }
.toolbar .segmented button { min-height: 38px }

.turning, .actions { display: flex; align-items: center; gap: 4px }
.turning strong { width: 6rem; font: 600 1.25rem var(--font-heading); text-align: center }

.segmented { background: var(--panel) }
.segmented [aria-pressed="true"] { background: #e8f1ff; color: var(--night) }

aside { grid-area: side; display: flex; flex-direction: column; gap: 12px; min-height: 0 }

.hours { display: grid; grid-template-columns: repeat(2, minmax(0, 1fr)); gap: 8px }

.hour {
  display: grid;
  grid-template-columns: auto auto;
  justify-content: stretch;
  align-items: baseline;
  gap: 2px 4px;
  padding: 5px 9px 9px;
  border: 2px solid transparent;
  border-radius: 16px;
  background: var(--panel);
  transition: border-color 0.2s;
}

.hour:hover { border-color: var(--panel-edge) }
.hour[aria-pressed="true"] { border-color: var(--hour) }
.hour strong { color: var(--hour); font: 600 1.1rem var(--font-heading) }
.hour small { color: var(--muted-foreground); text-align: end; white-space: nowrap }
.hour small.broken { color: #ff8b9a; font-weight: 600 }

/* Containment keeps a canvas's own pixel size from feeding back into the layout. */
.hour canvas { grid-column: span 2; width: 100%; aspect-ratio: 1; contain: size }

.message {
  flex: 1;
  display: flex;
  flex-direction: column;
  gap: 8px;
  overflow-y: auto;
  padding: 14px 16px;
  border-radius: 16px;
  background: var(--panel);
}

.message h2 { margin: 0; font: 600 1.35rem var(--font-heading) }
.message p { margin: 0; color: #d3ddf7; font-size: 0.95rem; line-height: 1.45 }

.choices { display: flex; flex-wrap: wrap; gap: 6px; margin-top: 4px; --secondary: var(--panel-edge) }
.hour-button { border: 1px solid var(--hour); background: none; color: var(--hour) }
.hour-button[aria-pressed="true"] { background: var(--hour); color: var(--night) }

.help { width: min(40rem, 100% - 24px); max-width: none; line-height: 1.45 }
.help h2 { font: 600 1.6rem var(--font-heading); outline: none }
.help ul { margin: 0; padding-left: 1.2rem }
.help strong { color: #ffd95e }
.help .shortcuts { display: grid; grid-template-columns: repeat(auto-fit, minmax(11rem, 1fr)); gap: 0 24px }

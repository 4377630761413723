@import "stet/look";

@palette { color: #5aa9e6; gray: cool }

:root {
  --radius: 10px;
  --font-heading: "Iowan Old Style", "Palatino Linotype", Palatino, Georgia, serif;
  --night: #0e1530;
  --panel: #19234a;
  --panel-edge: #2e3b70;
}

html, body, .carousel { background: var(--night) }

.carousel {
  display: grid;
  grid-template: auto minmax(0, 1fr) / minmax(0, 1fr);
  gap: 12px;
  height: 100dvh;
  min-height: 36rem;
  max-width: 110rem;
  margin: auto;
  padding: 12px 16px 16px;
}

.masthead { display: flex; flex-wrap: wrap; align-items: center; gap: 8px 16px }
.masthead h1 { margin: 0 auto 0 0; font-size: 1.7rem; font-weight: 600 }

main {
  display: grid;
  grid-template: "stage side" minmax(0, 1fr) "toolbar side" auto / minmax(0, 1fr) clamp(19rem, 47dvh, 30rem);
  gap: 12px 16px;
}

.stage { grid-area: stage; position: relative }

#ice { position: absolute; inset: 0; width: 100%; height: 100%; border-radius: 18px; touch-action: none; cursor: pointer }

.toolbar { grid-area: toolbar; display: flex; flex-wrap: wrap; justify-content: space-between; gap: 8px }
.toolbar button { min-height: 44px }
.toolbar .segmented button { min-height: 38px }

.segmented { background: var(--panel) }
.segmented [aria-pressed="true"] { background: #e8f1ff; color: var(--night) }

aside { grid-area: side; display: flex; flex-direction: column; gap: 12px; min-height: 0 }

.message {
  flex: 1;
  display: flex;
  flex-direction: column;
  gap: 8px;
  overflow-y: auto;
  padding: 14px 16px;
  border-radius: 16px;
  background: var(--panel);
}

.message h2 { margin: 0; font-size: 1.3rem }
.message p { margin: 0; color: #d3ddf7; font-size: 0.95rem; line-height: 1.45 }

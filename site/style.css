@import "stet/look";

@palette { color: #5aa9e6; gray: cool }

:root {
  --radius: 10px;
  --font-heading: "Iowan Old Style", "Palatino Linotype", Palatino, Georgia, serif;
  --night: #0e1530;
  --panel: #19234a;
  --panel-edge: #2e3b70;
}

body { background: var(--night) }

.carousel {
  display: grid;
  grid-template: auto minmax(0, 1fr) / minmax(0, 1fr);
  gap: 12px;
  height: 100dvh;
  min-height: 36rem;
  max-width: 110rem;
  margin: auto;
  padding: 12px 16px 16px;
}

.masthead { display: flex; flex-wrap: wrap; align-items: center; gap: 8px 16px }
.masthead h1 { margin: 0 auto 0 0; font-size: 1.7rem; font-weight: 600 }

main {
  display: grid;
  grid-template: "stage side" minmax(0, 1fr) "toolbar side" auto / minmax(0, 1fr) clamp(19rem, 47dvh, 30rem);
  gap: 12px 16px;
}

.stage { grid-area: stage; position: relative }

#ice { position: absolute; inset: 0; width: 100%; height: 100%; border-radius: 18px }

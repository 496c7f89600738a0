@import "stet/look";

@palette { color: #8b7bff; gray: cool; buttons: ink }

/* Each view has its own sheet beside it. This one has the colors and the page's layout. */
:root {
  --font-size: 14px;
  --panel: #151b24;
  --panel-radius: 10px;
  --line: #283140;
  --zone: #b79cff;
  --delay: #ff7ab8;
  --crash: #ff6257;
  --safe: #5fdc9a;
  --wait-stripes: repeating-linear-gradient(135deg, #b79cff55 0 5px, #b79cff1a 5px 10px);
  background: #0b0f14;
}

body { background: none; }

.amber { --arm: #ffab2e; --arm-dark: #8f5406; }
.blue { --arm: #45b8ff; --arm-dark: #12578a; }

.app { max-width: 1800px; margin: auto; padding: 0 14px 14px; background: none; }

.panel {
  border: 1px solid var(--line);
  border-radius: var(--panel-radius);
  background: var(--panel);
}

.masthead {
  display: flex;
  flex-wrap: wrap;
  align-items: center;
  justify-content: end;
  gap: 4px 14px;
  min-height: 54px;
}

.masthead h1 { margin: 0; font-size: 1.25rem; }
.masthead > p { flex-grow: 1; margin: 0; color: var(--muted-foreground); }

.panel h2 { margin: 0; font-size: 0.95rem; }

.toasts { --toasts-inset: 4px auto auto 50%; width: min(30rem, 94vw); translate: -50%; }

.workbench {
  display: grid;
  grid-template:
    "sidebar floor results" minmax(420px, calc(100dvh - 298px))
    "timeline timeline timeline" auto
    / 280px minmax(0, 1fr) 320px;
  gap: 10px;
}

.sidebar { grid-area: sidebar; display: grid; grid-template-rows: minmax(0, 1fr) auto; gap: 10px; }
.floor { grid-area: floor; }
.results { grid-area: results; display: grid; grid-template-rows: auto minmax(0, 1fr); gap: 10px; }
.timeline { grid-area: timeline; }
.zones { grid-column: 1 / -1; }

@media (width < 1180px) {
  .workbench {
    grid-template:
      "floor results" 500px
      "timeline timeline" auto
      "sidebar sidebar" auto
      / minmax(0, 1fr) 310px;
  }

  .sidebar { grid-template: minmax(0, 350px) / 1fr 1fr; }
}

@media (width < 1000px) {
  .masthead h1 { flex-grow: 1; }
  .masthead > p { display: none; }
}

@media (width < 800px) {
  .app { padding: 0 8px 8px; }
  .masthead { padding: 8px 0; }
  .workbench { display: flex; flex-direction: column; }
  .sidebar, .results { display: contents; }
  .floor, .timeline { order: -1; }
  .editor { order: 1; }
  .program { order: 2; }
  .pose-map { order: 3; height: 360px; }
  .zones { order: 4; }
}

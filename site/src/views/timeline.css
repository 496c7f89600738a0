.timeline { --bar-height: 34px; --ruler-height: 24px; padding: 10px 14px 12px; user-select: none; }

.timeline > header {
  display: flex;
  flex-wrap: wrap;
  align-items: center;
  gap: 8px 18px;
  margin-bottom: 6px;
}

.names button { color: var(--delay); }

.delay-source, .loose {
  display: flex;
  align-items: center;
  gap: 4px;
  padding: 6px 12px;
  border-radius: 5px;
  background: var(--delay);
  color: #2b0417;
  font-size: 13px;
  font-weight: 600;
  white-space: nowrap;
}

.delay-source { padding-left: 6px; cursor: grab; touch-action: none; }
.delay-source:active { cursor: grabbing; }

.loose {
  position: fixed;
  z-index: 1;
  translate: -50% -50%;
  box-shadow: 0 6px 18px #000a;
  pointer-events: none;
}

.as-written { color: #ff8c84; font-size: 13px; }

.tracks { display: grid; grid-template-columns: auto minmax(0, 1fr); gap: 12px; }

.names {
  display: grid;
  align-content: space-between;
  padding: calc(var(--ruler-height) + 2px) 0 2px;
}

.names > * {
  display: flex;
  align-items: center;
  justify-content: space-between;
  gap: 4px;
  height: var(--bar-height);
  color: var(--arm);
}

#lanes { position: relative; cursor: col-resize; touch-action: none; }

.ruler {
  position: relative;
  height: var(--ruler-height);
  color: var(--muted-foreground);
  font-size: 11px;
}

.ruler span { position: absolute; bottom: 2px; padding-left: 4px; border-left: 1px solid #465162; }

.playhead {
  position: absolute;
  top: 0;
  bottom: 0;
  width: 2px;
  margin-left: -1px;
  background: white;
  pointer-events: none;
}

.playhead::before {
  content: "";
  position: absolute;
  left: -6px;
  width: 14px;
  height: 12px;
  background: inherit;
  clip-path: polygon(0 0, 100% 0, 50% 100%);
}

.legend {
  display: flex;
  gap: 16px;
  margin: 0 0 0 auto;
  padding: 0;
  color: var(--muted-foreground);
  font-size: 12px;
}

.legend li { display: flex; align-items: center; gap: 6px; margin: 0; }
.legend i { width: 20px; height: 12px; border-radius: 3px; }

.legend .move-key {
  height: 5px;
  border-radius: 0;
  background: linear-gradient(90deg, #8f5406 50%, #12578a 0);
}

.weld-key { background: linear-gradient(90deg, #ffab2e 50%, #45b8ff 0); }
.wait-key { border: 1px solid var(--zone); background: var(--wait-stripes); }
.zone-key { background: #b79cff38; }

@media (width < 800px) {
  .legend, .ruler span:nth-child(even) { display: none; }
}

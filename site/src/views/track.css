.track { display: flex; flex-direction: column; gap: 3px; padding: 2px 0; }
.track.blue { flex-direction: column-reverse; }
.bars { position: relative; height: var(--bar-height); border-radius: 5px; background: #ffffff08; }
.bands { position: relative; }

.bar {
  position: absolute;
  top: 0;
  bottom: 0;
  display: grid;
  place-content: center;
  container-type: inline-size;
  font-size: 12px;
  font-weight: 600;
  white-space: nowrap;
}

@container (width < 68px) { .word { display: none; } }
@container (width < 32px) { .caption { display: none; } }

.moving { top: 35%; bottom: 35%; background: var(--arm-dark); }
.welding { top: 4px; bottom: 4px; border-radius: 3px; background: var(--arm); }

.delayed {
  min-width: 8px;
  padding: 0;
  border-radius: 5px;
  background: var(--delay);
  color: #2b0417;
  cursor: grab;
}

.delayed[aria-pressed="true"] { box-shadow: 0 0 0 2px white; }

.grip {
  position: absolute;
  inset: 0 0 0 auto;
  width: min(14px, 40%);
  border-radius: 0 5px 5px 0;
  background: #0003;
  cursor: ew-resize;
}

.waiting { border: 1px solid var(--zone); border-radius: 5px; background: var(--wait-stripes); }

.diamond {
  position: absolute;
  top: 50%;
  width: 14px;
  height: 14px;
  border: 2px solid var(--panel);
  border-radius: 3px;
  background: #e9eef5;
  translate: -50% -50%;
  rotate: 45deg;
  cursor: ew-resize;
}

.diamond.picked { background: var(--arm); box-shadow: 0 0 0 2px white; }

.band {
  position: absolute;
  z-index: 1;
  display: grid;
  place-content: center;
  container-type: inline-size;
  border-radius: 3px;
  background: #b79cff38;
  color: #dccfff;
  font-size: 11px;
  font-weight: 600;
}

/* The playhead passes behind a name, and a band that's too narrow for its name has none. */
.band-name { background: color-mix(in srgb, var(--zone) 22%, var(--panel)); line-height: 13px; }

@container (width < 2.3ch) { .letters-2 { display: none; } }
@container (width < 3.3ch) { .letters-3 { display: none; } }
@container (width < 4.3ch) { .letters-4 { display: none; } }
@container (width < 5.3ch) { .letters-5 { display: none; } }

/* The flag has a row to itself, which is taken from the bars so that the timeline keeps its height. */
.jammed { --flag-height: 12px; }
.jammed .bars { height: calc(var(--bar-height) - var(--flag-height)); }
.jammed.amber .bars { margin-bottom: var(--flag-height); }
.jammed.blue .bars { margin-top: var(--flag-height); }

.stuck-at {
  position: absolute;
  z-index: 1;
  padding: 0 6px;
  background: var(--crash);
  color: #2a0300;
  font-size: 12px;
  font-weight: 600;
  line-height: calc(var(--flag-height) + 2px);
  white-space: nowrap;
  pointer-events: none;
}

.amber .stuck-at { top: 100%; }
.blue .stuck-at { bottom: 100%; }
.stuck-at.late { translate: -100%; }

.pole {
  position: absolute;
  top: 0;
  bottom: 0;
  width: 2px;
  margin-left: -1px;
  background: var(--crash);
  pointer-events: none;
}

@media (width < 800px) { .diamond { width: 10px; height: 10px; border-width: 1px; } }

.floor {
  position: relative;
  overflow: hidden;
  border: 1px solid var(--line);
  border-radius: var(--panel-radius);
  background:
    radial-gradient(closest-side, #ffffff0d, transparent),
    repeating-linear-gradient(0deg, #ffffff07 0 1px, transparent 1px 32px),
    repeating-linear-gradient(90deg, #ffffff07 0 1px, transparent 1px 32px),
    #10151c;
  user-select: none;
}

#floor, #floor > svg { position: absolute; inset: 0; width: 100%; height: 100%; }
#floor { isolation: isolate; }
.handles { pointer-events: none; transition: opacity 0.25s; }
.faded { opacity: 0.15; }
.on-top { z-index: 1; }
.arms { will-change: transform; }

.arm-status {
  position: absolute;
  left: 12px;
  margin: 0;
  padding: 4px 12px;
  border: 1px solid var(--line);
  border-radius: 99px;
  background: var(--panel);
  pointer-events: none;
}

.arm-status.amber { top: 12px; }
.arm-status.blue { bottom: 12px; }
.arm-status b { margin-right: 4px; color: var(--arm); }
.arm-status.held { border-color: var(--zone); }

.options { position: absolute; right: 12px; top: 12px; display: grid; width: 230px; gap: 2px; }
.options label { margin: 0; color: var(--muted-foreground); font-size: 13px; font-weight: 400; }

@media (width < 800px) {
  #floor { position: relative; height: auto; aspect-ratio: 8 / 7; overflow: hidden; }
  .arm-status { left: 6px; max-width: 42%; padding: 2px 8px; border-radius: 10px; font-size: 11px; }
  .arm-status.amber { top: 6px; }
  .arm-status.blue { bottom: 94px; }

  .options {
    position: static;
    align-content: center;
    width: auto;
    height: 88px;
    padding: 0 12px;
    background: var(--panel);
  }
}

.program { display: grid; grid-template-rows: auto minmax(0, 1fr) auto; overflow: hidden; }
.program :global([role="tablist"]) { margin: 0; padding: 0 14px; }
.arm-name { color: var(--arm); }
.rows { margin: 0; padding: 6px 8px; overflow-y: auto; }
.rows :global(ul) { display: grid; gap: 0; margin: 0; padding: 0; }
.rows :global(li) { min-height: 0; margin: 0; padding: 0; border: 0; background: none; gap: 0; }
.home { padding-left: 32px; }

.keyframe {
  display: flex;
  flex: 1;
  align-items: center;
  gap: 8px;
  width: 100%;
  min-height: 28px;
  padding: 0 8px 0 4px;
  border-radius: 6px;
}

.keyframe:hover { background: #ffffff0d; }
.keyframe[aria-pressed="true"] { background: color-mix(in srgb, var(--arm) 20%, transparent); }

.keyframe b {
  display: grid;
  place-content: center;
  width: 20px;
  height: 20px;
  border: 1px solid;
  border-radius: 50%;
  color: var(--arm);
  font-size: 11px;
}

.keyframe span { color: var(--muted-foreground); }
.keyframe .welds { color: var(--foreground); }
.keyframe small { margin-left: auto; font-variant-numeric: tabular-nums; }

footer {
  display: flex;
  justify-content: space-between;
  padding: 8px 10px;
  border-top: 1px solid var(--line);
}

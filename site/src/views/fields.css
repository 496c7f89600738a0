.slider {
  display: grid;
  grid-template-columns: 5.2em minmax(0, 1fr) 4em;
  align-items: center;
  gap: 6px;
  font-size: 13px;
}

.slider span { color: var(--muted-foreground); }
.slider input { width: 100%; min-height: 0; height: 22px; margin: 0; }
.slider b { font-variant-numeric: tabular-nums; text-align: right; white-space: nowrap; }

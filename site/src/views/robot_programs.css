.robot-programs { width: min(760px, 94vw); max-width: none; }
header { display: flex; flex-wrap: wrap; align-items: center; gap: 8px; }
h2 { margin: 0 auto 0 0; }

.listings {
  --code-max-height: none;
  display: grid;
  grid-template-columns: repeat(auto-fit, minmax(min(280px, 100%), 1fr));
  align-items: start;
  gap: 12px;
}

.listings:empty { display: none; }
.listing { overflow: hidden; border: 1px solid var(--line); border-radius: var(--panel-radius); }
.listing h3 { margin: 0; padding: 8px 12px 0; color: var(--arm); }
dt { color: var(--foreground); font-family: ui-monospace, monospace; }
dd { color: var(--muted-foreground); }

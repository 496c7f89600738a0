.verdict { display: grid; gap: 8px; padding: 12px 14px; }
.verdict > * { margin: 0; }
header { display: flex; align-items: center; justify-content: space-between; }
.accepted { display: flex; align-items: center; gap: 5px; color: var(--safe); font-size: 12px; }

.figures {
  display: flex;
  align-items: center;
  justify-content: space-between;
  flex-wrap: wrap;
  gap: 6px 14px;
  font-variant-numeric: tabular-nums;
}

.total {
  font-size: 36px;
  font-weight: 700;
  letter-spacing: -0.03em;
  line-height: 1;
  white-space: nowrap;
}

dl { display: block; margin: 0; font-size: 13px; }
dl > div { display: flex; justify-content: space-between; gap: 12px; }
dt { margin: 0; color: var(--muted-foreground); font-weight: 400; }
dd { margin: 0; font-weight: 600; white-space: nowrap; }
.of-waits dd { color: var(--zone); }
.of-delays dd { color: var(--delay); }

.note {
  padding-top: 8px;
  border-top: 1px solid var(--line);
  color: var(--muted-foreground);
  font-size: 13px;
}

.note > span { margin-right: 6px; }
.crash { color: #ffa59e; }

.rejected { border-color: var(--crash); background: #24151a; }
.rejected h2 { display: flex; align-items: center; gap: 6px; color: #ff8c84; font-size: 1.15rem; }
ul { padding: 0; list-style: none; font-size: 13px; }
li + li { margin-top: 4px; }
li b { color: var(--arm); }

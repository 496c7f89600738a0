.editor {
  display: grid;
  align-content: start;
  gap: 6px;
  min-height: 206px;
  padding: 8px 14px 12px;
  outline: none;
}

.editor :global(header) {
  display: flex;
  align-items: center;
  justify-content: space-between;
  min-height: 30px;
}

.editor :global(h2) { color: var(--arm); }

@media (width < 800px) { .editor { min-height: 0; } }

ul {
  display: grid;
  gap: 8px;
  margin: 0;
  padding: 0;
  color: var(--muted-foreground);
  font-size: 13px;
  list-style: none;
}

li { margin: 0; }
.delay { color: var(--delay); }
.zone { color: var(--zone); }
.arm { color: var(--arm); }

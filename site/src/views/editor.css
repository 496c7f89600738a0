.editor { display: grid; align-content: start; gap: 6px; padding: 8px 14px 12px; outline: none; }
.editor :global(header) { display: flex; align-items: center; justify-content: space-between; min-height: 30px; }
.editor :global(h2) { color: var(--arm); }
.editor > p { margin: 0; font-size: 13px; }

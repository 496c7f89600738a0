.offer {
  display: flex;
  flex-wrap: wrap;
  align-items: center;
  gap: 6px 10px;
  margin-bottom: 10px;
  padding: 8px 14px;
  border-color: var(--crash);
}

/* The buttons go at the far end, where a toast doesn't cover them. */
p { margin: 0 auto 0 0; }

.place, .place label {
  display: flex;
  align-items: center;
  gap: 8px;
  color: var(--muted-foreground);
  font-size: 13px;
}

.place label { flex: 1; margin: 0; font-weight: 400; }

.place input {
  width: 100%;
  min-width: 0;
  min-height: 28px;
  height: 28px;
  padding: 0 6px;
  color: var(--foreground);
}

.joints { margin: 0; color: var(--muted-foreground); font-size: 12px; }
.seam { margin: 0; font-size: 13px; font-weight: 400; }

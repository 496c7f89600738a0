.zones {
  display: grid;
  grid-template-columns: 252px minmax(0, 1fr);
  grid-template-rows: auto 1fr;
  gap: 6px 24px;
  padding: 14px;
}

aside { display: grid; gap: 6px; align-content: start; }
aside p { margin: 0; color: var(--muted-foreground); font-size: 13px; }
aside b { color: var(--foreground); font-weight: 600; }
aside .unsafe { color: var(--crash); }
.zones > :global(div) { grid-area: 1 / 2 / 3; align-self: start; }
.zones :global(:is(div, table, thead, tr, th, td)) { background-color: var(--panel); }
.zones :global(th span) { white-space: normal; }


/* A choice is never squeezed, since its name would be cut short. */
select { width: max-content; min-width: 92px; max-width: none; }

/* Where the rows aren't cards, the table's wide gap before "Goes first" would leave it too little room. */
@media (width > 768px) {
  .zones :global(tr > :nth-child(4)) { padding-inline: 20px 4px; }
}

@media (width < 1180px) {
  .zones { display: flex; flex-direction: column; }
  .zones > :global(div) { align-self: stretch; }
}

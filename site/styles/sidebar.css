.sidebar {
  position: sticky;
  top: 12px;
  align-self: start;
  display: grid;
  gap: 12px;
  max-height: calc(100dvh - 72px);
  padding: 2px 4px 4px 2px;
  overflow-y: auto;

  [role="tab"] { flex: 1; justify-content: center }
  [role="tabpanel"] { display: grid; gap: 12px; margin: 0; padding: 0 }
  h2 { margin: 8px 0 -4px; font-size: 14px }
  .row { --gap: 6px }
}

.note { margin: 0; color: var(--muted-foreground); font-size: 12.5px; line-height: 1.45 }

.fields {
  display: grid;
  grid-template-columns: repeat(2, minmax(0, 1fr));
  align-items: start;
  gap: 10px;

  label { gap: 3px; font-size: 13px }
  .whole { grid-column: 1 / -1 }
  .input input { min-width: 0; font-variant-numeric: tabular-nums }
  .input > span { white-space: nowrap }
}

.cards {
  display: grid;
  gap: 8px;
  margin: 0;
  padding: 0;
  list-style: none;

  &:empty { display: none }
  > li { margin: 0; border: 1px solid var(--border); border-radius: 10px; background: var(--card) }
  > li.open { border-color: var(--primary) }
  .fields { padding: 2px 12px 12px }

  > li > button {
    display: flex;
    align-items: baseline;
    justify-content: space-between;
    gap: 8px;
    width: 100%;
    padding: 10px 12px;
    overflow-wrap: anywhere;

    small { flex: none; color: var(--muted-foreground) }
  }
}

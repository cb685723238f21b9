dialog.suggestions {
  width: min(1120px, 100vw - 24px);
  max-width: none;
  min-height: min(480px, 90dvh);
  align-content: start;

  h2 { flex: 1; margin: 0 }
  > p { margin: 0 0 14px; color: var(--muted-foreground) }
  > ul + p { margin: 18px 0 0 }

  ul {
    display: grid;
    grid-template-columns: repeat(auto-fit, minmax(200px, 1fr));
    gap: 22px 16px;
    margin: 0;
    padding: 0;
    list-style: none;
  }

  li { display: flex; flex-direction: column; gap: 8px; max-width: 340px; margin: 0 }
  h3 { display: flex; flex-wrap: wrap; align-items: center; justify-content: space-between; gap: 4px; margin: 0; font-size: 14px }

  dl {
    display: grid;
    grid-template-columns: auto 1fr;
    gap: 3px 10px;
    margin: auto 0 4px;
    font-size: 13px;
    font-variant-numeric: tabular-nums;
  }

  dt { margin: 0; color: var(--muted-foreground); font-weight: normal }
  dd { grid-column: 2; margin: 0; text-align: right }
}

.thumbnail {
  border-radius: 8px;
  pointer-events: none;

  svg { display: block }
}

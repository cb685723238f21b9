.build-sheet {
  display: grid;
  grid-template-columns: minmax(0, 1fr);
  gap: 10px;
  padding: 14px 16px;
  border: 1px solid var(--border);
  border-radius: 12px;
  background: var(--card);

  header { --gap: 6px }
  h2 { margin: 0; font-size: 15px }
  .setting { margin: 0 }
  th, th * { white-space: normal }
}

.chart, .build-sheet {
  margin: 0;
  padding: 14px 16px;
  border: 1px solid var(--border);
  border-radius: 12px;
  background: var(--card);
}

.charts {
  display: grid;
  grid-template-columns: repeat(auto-fit, minmax(min(320px, 100%), 1fr));
  gap: 12px;
}

.chart {
  figcaption { display: flex; flex-wrap: wrap; align-items: baseline; gap: 0 10px; margin: 0 0 6px }
  figcaption b { color: var(--foreground); font-size: 15px }
  figcaption span { color: var(--muted-foreground); font-size: 12.5px }
  > svg { display: block; width: 100% }
  text { fill: var(--muted-foreground); font-size: 11px }
  .along { text-anchor: middle }
  .up { text-anchor: end }
  .rule { stroke: var(--border) }
  .span { fill: var(--foreground); fill-opacity: 0.06 }
  .part { fill: none; stroke: var(--primary-text); stroke-width: 1.2 }
  .total { fill: none; stroke: var(--foreground); stroke-width: 2 }
  .tolerance { fill: var(--good); fill-opacity: 0.16 }
  .errors { fill: var(--primary-text); fill-opacity: 0.35 }
}

.build-sheet {
  display: grid;
  grid-template-columns: minmax(0, 1fr);
  gap: 10px;

  header { --gap: 6px }
  h2 { margin: 0; font-size: 15px }
  .setting, .needs * { margin: 0 }
  th, th * { white-space: normal }
  tr { --row-background: var(--card) }
}

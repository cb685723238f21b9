.verdict {
  display: grid;
  grid-template-columns: 1.15fr repeat(4, 1fr);
  overflow: hidden;
  border: 1px solid var(--border);
  border-radius: 12px;
  background: var(--card);
  font-variant-numeric: tabular-nums;

  > div { min-height: 116px; padding: 11px 14px; overflow: auto }
  p { margin: 0; color: var(--muted-foreground); font-size: 12px; line-height: 1.35 }
}

.share {
  --tone: var(--bad);

  display: grid;
  align-content: space-between;
  background: rgb(from var(--tone) r g b / 0.08);

  &.passes { --tone: var(--good) }
  .outcome { color: var(--tone) }
  p { display: flex; align-items: center; gap: 9px }
  b { color: var(--foreground); font-size: 36px; line-height: 1; letter-spacing: -0.03em }
}

.meter {
  height: 6px;
  overflow: hidden;
  border-radius: 3px;
  background: rgb(from var(--bad) r g b / 0.3);

  div { height: 100%; background: var(--good); transition: width 120ms }
}

.finding {
  border-left: 1px solid var(--border);

  h2 { display: flex; align-items: center; gap: 5px; position: relative; margin: 0; font-size: 12.5px }
  svg { width: 15px; height: 15px; color: var(--good) }
  b { display: block; margin: 2px 0; font-size: 17px; line-height: 1.3; text-wrap: balance }
  &.unmet :is(svg, b) { color: var(--bad) }
}

@media (max-width: 900px) {
  .verdict > div { min-height: 136px; padding-inline: 10px }
  .finding b { font-size: 14px }
  .share b { font-size: 26px }
}

@media screen and (max-width: 640px) {
  .verdict { grid-template-columns: 1fr 1fr }
  .verdict > div { min-height: 112px }
  .verdict > .share { grid-column: 1 / -1; min-height: 88px }
  .finding { border-top: 1px solid var(--border) }
  .finding:nth-child(even) { border-left: 0 }
}

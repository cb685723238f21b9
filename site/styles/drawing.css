/* The drawing is a dark sheet in both themes, and turns white on paper. */
.drawing {
  --sheet: #0e1b2c;
  --ink: #dce7f5;
  --faint-ink: #8ea3bd;
  --steel: #33465f;
  --copper: #f0a060;
  --even: #3ddc97;
  --halo: #3c9df0;
  --missed: #ff6b81;

  position: relative;
  margin: 0;
  overflow: hidden;
  border-radius: 12px;
  background: var(--sheet);
  color: var(--ink);

  .frame { position: relative }
  .zoom { position: absolute; inset: auto 0 26px; height: 0 }
  .frame > svg { display: block; width: 100%; cursor: grab; touch-action: none; user-select: none }
  .frame > svg:focus { outline: none }
  .frame > svg:focus-visible { outline: 2px solid var(--ink); outline-offset: -4px }
  text { font-size: 11px; fill: var(--faint-ink); pointer-events: none }
}

.drawing .hint {
  position: absolute;
  top: 12px;
  right: 12px;
  max-width: min(220px, 27%);
  margin: 0;
  padding: 7px 11px;
  border: 1px solid var(--steel);
  border-radius: 8px;
  background: var(--sheet);
  font-size: 12.5px;
  pointer-events: none;
}

.to-scale :not(.turns) { vector-effect: non-scaling-stroke }

.grid { stroke: var(--ink); stroke-opacity: 0.06 }
.axis { stroke: var(--faint-ink); stroke-opacity: 0.6; stroke-dasharray: 14 4 2 4 }
.bench { fill: var(--steel); fill-opacity: 0.55; stroke: var(--faint-ink) }

.ruler-along {
  rect { fill: var(--sheet); fill-opacity: 0.85 }
  text { text-anchor: middle }
}

.drawing .part-name { text-anchor: middle; fill: var(--ink) }
.drawing .coil-name { text-anchor: middle; fill: var(--copper); font-size: 13px; font-weight: 650 }

.sample { fill: var(--ink); fill-opacity: 0.08; stroke: var(--ink); stroke-width: 1.5 }

.support {
  fill: var(--steel);
  stroke: var(--faint-ink);

  .far-side { fill-opacity: 0.35; stroke-opacity: 0.4 }
}

.coil {
  cursor: move;
  outline: none;

  .far-side { fill: var(--copper); fill-opacity: 0.05; stroke: var(--copper); stroke-opacity: 0.3 }
  .former { fill: #71839b }
  .channel { fill: #3a2412 }
  .turns { fill: none; stroke: var(--copper); stroke-linecap: round }

  &.selected .far-side { fill-opacity: 0.09; stroke-opacity: 0.7 }
  &:hover .far-side { fill-opacity: 0.18 }
  &:focus-visible .far-side { stroke: var(--ink); stroke-opacity: 1; stroke-width: 2 }
  &.blocked { --copper: var(--missed) }
}

.dimension {
  pointer-events: none;

  path { fill: none; stroke: var(--copper) }
  text { text-anchor: middle; fill: var(--copper); font-size: 12px }
}

.field-line { fill: none; stroke: var(--halo); stroke-opacity: 0.4 }

.halo, .even, .even-as-drawn { fill: var(--even); fill-rule: evenodd; stroke-linejoin: round }
.halo { fill: var(--halo); fill-opacity: 0.1 }
.even { fill-opacity: 0.3; stroke: var(--even); stroke-width: 2 }
.even-as-drawn { fill-opacity: 0.08; stroke: var(--even); stroke-dasharray: 4 4 }

.points {
  stroke-linecap: round;

  &.within { stroke: var(--even); stroke-width: 1.6 }
  &.missed { stroke: var(--missed); stroke-width: 2.8 }
}

.legend {
  display: flex;
  flex-wrap: wrap;
  gap: 4px 20px;
  padding: 9px 14px;
  border-top: 1px solid var(--steel);
  color: var(--faint-ink);
  font-size: 12px;

  span { display: inline-flex; align-items: center; gap: 7px }
  [class^="key-"]::before { content: ""; width: 16px; height: 10px; border-radius: 5px }
  .key-even::before { border: 2px solid var(--even); background: rgb(from var(--even) r g b / 0.3) }
  .key-as-drawn::before { border: 1px dashed var(--even) }
  .key-halo::before { background: rgb(from var(--halo) r g b / 0.35) }
  .key-line::before { height: 1px; background: var(--halo) }
  .key-missed::before { width: 6px; height: 6px; background: var(--missed) }
}

/* The frame is shrunk at these widths, so its labels are enlarged. */
@media (641px <= width <= 1240px) {
  .drawing :is(text, .coil-name, .dimension text) { font-size: 14px }
}

@media screen and (max-width: 640px) {
  .drawing .hint { display: none }
  .zoom > * { flex-direction: column }
}

@media print {
  .drawing {
    --sheet: white;
    --ink: black;
    --faint-ink: #555;
    --steel: #d5dae1;
    --copper: #b4571c;
    --even: #0b7a4b;
    --missed: #c2263f;

    border: 1px solid var(--steel);
    print-color-adjust: exact;

    .hint, .zoom { display: none }
  }

  .coil .channel { fill: white }
}

@import "stet/look";
@import "./styles/drawing.css";
@import "./styles/results.css";
@import "./styles/sidebar.css";
@import "./styles/suggestions.css";
@import "./styles/verdict.css";

@palette { color: #b4571c; gray: cool }

:root {
  --font-size: 14px;
  --radius: 8px;
  --good: light-dark(#0b7a4b, #4fe0a2);
  --bad: light-dark(#c2263f, #ff8797);
}

.app {
  max-width: 1560px;
  margin-inline: auto;
  padding: 0 20px 32px;
}

.top {
  display: flex;
  align-items: center;
  gap: 6px;
  min-height: 60px;

  h1 { margin: 0 auto 0 4px; font-size: 18px }
}

main {
  display: grid;
  grid-template-columns: 330px minmax(0, 1fr);
  gap: 12px 16px;

  > * { grid-column: 2 }
  > .sidebar { grid-area: 1 / 1 / span 4 }
}

@media (max-width: 1240px) {
  main {
    grid-template-columns: 300px minmax(0, 1fr);

    > .verdict, > .build-sheet { grid-column: 1 / -1 }
    > .sidebar { grid-area: 2 / 1 / span 2 }
  }
}

@media (max-width: 1000px) {
  .app { padding-inline: 12px }

  main {
    grid-template-columns: minmax(0, 1fr);

    > *, > .sidebar { grid-area: auto }
    > .sidebar { position: static; max-height: none }
  }

  .top {
    flex-wrap: wrap;
    padding-block: 10px;
  }
}

/* On a phone the drawing comes first, and the title has a line to itself. */
@media screen and (max-width: 640px) {
  main > .drawing { order: -1 }

  .top {
    gap: 6px 2px;

    h1 { flex: 1 0 calc(100% - 120px); font-size: 16px }
    button:not(.icon) { padding-inline: 8px }
    .primary { margin-left: auto }
  }
}

@media print {
  .top button, .sidebar, .charts, .build-sheet header button { display: none }
  main { display: block }
  .app main > * { margin-bottom: 10px; break-inside: avoid }
  .build-sheet { font-size: 10px }
  .build-sheet :is(th, td) { padding-inline: 3px; font-size: 10px }
}

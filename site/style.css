@import "stet/look";
@import "./styles/drawing.css";
@import "./styles/results.css";
@import "./styles/sidebar.css";
@import "./styles/suggestions.css";
@import "./styles/verdict.css";

@palette { color: #b4571c; gray: cool }

:root {
  --font-size: 14px;
  --radius: 8px;
  --good: light-dark(#0b7a4b, #4fe0a2);
  --bad: light-dark(#c2263f, #ff8797);
}

.app {
  max-width: 1560px;
  margin-inline: auto;
  padding: 0 20px 32px;
}

.top {
  display: flex;
  align-items: center;
  gap: 6px;
  min-height: 60px;

  h1 { margin: 0 auto 0 4px; font-size: 18px }
}

main {
  display: grid;
  grid-template-columns: 330px minmax(0, 1fr);
  gap: 12px 16px;

  > * { grid-column: 2 }
  > .sidebar { grid-area: 1 / 1 / span 4 }
}

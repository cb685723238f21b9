@import "stet/look";
@import "./styles/drawing.css";

@palette { color: #b4571c; gray: cool }

:root {
  --font-size: 14px;
  --radius: 8px;
}

.app {
  max-width: 1560px;
  margin-inline: auto;
  padding: 0 20px 32px;
}

.top {
  display: flex;
  align-items: center;
  gap: 6px;
  min-height: 60px;

  h1 { font-size: 1.25rem; margin: 0 }
}

@import "stet/look";

@palette { color: #8fd0ff }

body { margin: 0; background: #0d1840; }

main {
  position: fixed;
  inset: 0;
  display: grid;
  grid-template: "panel stage" 100% / 300px 1fr;
}

canvas { position: absolute; inset: 0; width: 100%; height: 100%; }
#stage { grid-area: stage; position: relative; touch-action: none; cursor: crosshair; }
header { grid-area: panel; position: relative; }

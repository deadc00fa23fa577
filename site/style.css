@import "stet/look";

@palette { color: #ffb454; gray: cool }

html, body { margin: 0; height: 100%; overflow: hidden; background: #070a12; }

canvas { position: fixed; inset: 0; width: 100%; height: 100%; touch-action: none; cursor: crosshair; }
canvas.over-road { cursor: grab; }
canvas.holding { cursor: grabbing; }

@import "stet/look";
@palette { color: #38bdf8 }

:root { --font-size: 14px; }
html, body { height: 100%; overflow: hidden; background: #030a18; user-select: none; }
/* The gauges, the log and the tools each have a row, over the canvas. */
main { position: fixed; inset: 0; display: grid; grid-template: auto minmax(0, 1fr) auto / minmax(0, 1fr); background: none; }
canvas { position: fixed; inset: 0; width: 100%; height: 100%; touch-action: none; cursor: crosshair; outline: none; }
canvas.focus-ring { outline: 3px solid #8fe3ff; outline-offset: -3px; }
.alert { position: fixed; top: 45%; left: 50%; translate: -50%; }
.glass { border: 1px solid #7dd3fc1f; border-radius: 12px; background: #030914c4; }

/* A white tooltip would dazzle in so dark a picture. */
[role="tooltip"] { border: 1px solid #7dd3fc47; color: #d9e8f6; background: #040b19; }
[role="tooltip"] kbd { color: #8fe3ff; }

/* In a low window, a tooltip of two lines would reach the green light. */
@media (orientation: landscape) and (max-height: 34rem) {
  .floating-panel, [role="tooltip"] { max-width: none; white-space: nowrap; }
}

@import "stet/look";
@palette { color: #38bdf8 }

html, body { height: 100%; overflow: hidden; background: #030a18; }
canvas { position: fixed; inset: 0; width: 100%; height: 100%; touch-action: none; }
.alert { position: fixed; top: 45%; left: 50%; translate: -50%; }

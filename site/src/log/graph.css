svg { display: block; width: 100%; overflow: visible; }
text { font-size: 10px; fill: #91a7bf; }
.share { text-anchor: end; }
.time, .upright { text-anchor: middle; }
line { stroke: #ffffff24; stroke-width: 0.7; }
.bloom, .bloom-key { fill: #38bdf838; }
.mark, .mark-key { fill: #040b19; stroke: white; stroke-width: 1.2; }

.line { fill: none; stroke: var(--line); stroke-width: 1.1; stroke-linecap: round; stroke-linejoin: round; }
.tonight { stroke-width: 2.4; }
.untouched { stroke-dasharray: 3 4; }

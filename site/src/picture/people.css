.playhead { stroke: var(--color); stroke-width: 3.5; stroke-linecap: round; opacity: 0.85; }
.shadow { fill: #0006; }
.ringed { stroke: var(--color); stroke-width: 2.5; }
.walker:not(.gran), .waiting { cursor: pointer; }
.waiting { opacity: 0.7; }
.suitcase { fill: #4a5075; stroke: #9aa3c7; stroke-width: 2; stroke-linejoin: round; }
.bubble { fill: var(--color); }
.bubble text { fill: var(--night); font: 700 21px var(--font-board); text-anchor: middle; }
.reversed { transform: scaleX(-1); }

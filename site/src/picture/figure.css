.figure { stroke-linecap: round; stroke-linejoin: round; }
.skin { fill: var(--skin); }
.hair { fill: var(--hair); }
.coat { fill: var(--color); stroke: var(--color); stroke-width: 3; }
.pack { fill: var(--sign); }
.sleeve { fill: none; stroke: color-mix(in srgb, var(--color) 75%, #1b1030); stroke-width: 5.5; }
.leg { stroke: #7f89c4; stroke-width: 6; }
.shoe { stroke: #fff; stroke-width: 5; }
.ink { fill: #2a1422; }
.smile, .glasses { fill: none; stroke: #2a1422; stroke-width: 1.2; }

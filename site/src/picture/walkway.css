.kerb { fill: #4a5075; }
.rim { fill: #9aa3c7; }
.rubber { fill: #1d2138; }
.island { fill: #353357; }
.margin { fill: none; stroke: #101225; stroke-width: 120; }
.slats { stroke: #2a2f4d; stroke-width: 3; }
.waveform { fill: #5563b8; fill-rule: evenodd; opacity: 0.5; }
.seams { stroke: #4d5580; stroke-width: 3; }
.start { stroke: var(--sign); stroke-width: 7; }

.label {
  fill: var(--sign);
  font: 700 64px var(--font-board);
  text-anchor: middle;
  text-rendering: geometricPrecision;
}

.trail {
  position: absolute;
  inset: 0;
  width: 100%;
  height: 100%;
  overflow: visible;
  fill: none;
  stroke: white;
  filter: drop-shadow(0 0 7px #fffa);
  pointer-events: none;
}

rect { stroke-width: 2.2 }
path { stroke-width: 54; stroke-opacity: .85 }
.trail[data-verdict="undecided"] { stroke: #bba6f5; filter: drop-shadow(0 0 7px #bba6f588) }

.piano {
  overflow-x: auto;
  border-radius: 12px;
  background: linear-gradient(#3a302b, #17120f 14%, #251d19 55%, #0e0b09 76%);
  box-shadow: 0 10px 24px -12px #0009;
  scrollbar-color: #b99a5b #17120f;
  user-select: none;
}

.case { min-width: 100%; padding-block: 14px 8px }
.standing { --paper: #fffdf7; display: block; width: 100% }

.standing :global(.selected) { --arc-width: 1.2; --plate-edge: 0.9 }
.standing :global(.arc) { transition: opacity 150ms }
.has-selection :global(.arc:not(.selected)) { opacity: 0.3 }

.sketch { pointer-events: none; stroke-linecap: round; stroke-linejoin: round }
.sketch path { fill: none; stroke: #1d1a17; stroke-width: 0.9 }
.sketch .halo { stroke: #ffdf8a; stroke-width: 2.8 }
.sketch text { fill: #1d1a17; stroke: #ffdf8a; stroke-width: 3.4; paint-order: stroke; font-size: 4.6px; font-weight: bold; text-anchor: middle }

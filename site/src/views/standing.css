.standing { --paper: #fffdf7; display: block; width: 100% }

.standing :global(.selected) { --arc-width: 1.2; --plate-edge: 0.9 }
.standing :global(.arc) { pointer-events: none; transition: opacity 150ms }
.standing :global(.label) { cursor: grab; outline: none }
.standing :global(.label:focus-visible) { outline: 0.6px solid #1d1a17; outline-offset: 0.6px }
.has-selection :global(.arc:not(.selected)) { opacity: 0.3 }

.sketch { pointer-events: none; stroke-linecap: round; stroke-linejoin: round }
.sketch path { fill: none; stroke: #1d1a17; stroke-width: 0.9 }
.sketch .halo { stroke: #ffdf8a; stroke-width: 2.8 }
.sketch rect { fill: #ffdf8a; stroke: #1d1a17; stroke-width: 0.4 }
.sketch text { fill: #1d1a17; font: bold 4.2px Arial, "Liberation Sans", sans-serif; text-anchor: middle }

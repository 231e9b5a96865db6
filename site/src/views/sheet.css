.sheet-drawing { overflow: visible }
text { font: 3px Arial, "Liberation Sans", Helvetica, sans-serif; fill: #3b3632 }
.sheet-heading { font-size: 4px }
.sheet-heading, .strong { font-weight: bold; fill: #000 }
.right { text-anchor: end }
.tab-words, .ruler text { text-anchor: middle }

.cut, .fold, .join, .ruler path { fill: none; stroke: #000; stroke-width: 0.2 }
.fold { stroke-width: 0.7; stroke-dasharray: 5 1.5 0.7 1.5 }
.join { stroke-width: 0.3; stroke-dasharray: 0.6 0.8 }
.overlap { fill: #ececec; fill-opacity: 0.85 }
.diamond { fill: #000 }

/* The list is ink on paper, so it keeps these colors in dark mode. */
text { font-family: Arial, "Liberation Sans", Helvetica, sans-serif; fill: #1d1a17; text-rendering: geometricPrecision }
.strong { font-weight: bold }
.page-number { text-anchor: end }
.column { fill: #4a443e }
.remark { fill: #4a443e; font-style: italic }
.ordinal { fill: var(--ink) }
.flag :is(text, polygon) { fill: #a3140f }

path { stroke: #b5afa7; stroke-width: 0.15 }
.thick { stroke: #1d1a17; stroke-width: 0.3 }

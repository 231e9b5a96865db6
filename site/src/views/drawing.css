/* The strip is ink on paper, so it keeps these colors in dark mode. A px here is a millimeter. */
text, .strip-stage { font-family: Arial, "Liberation Sans", Helvetica, sans-serif; fill: #1d1a17; text-rendering: geometricPrecision }

.paper { fill: var(--paper, #fff) }
.strip-title { font-family: Georgia, "Liberation Serif", serif; font-weight: bold }
.strip-tuning { font-size: 2.9px; fill: #4a443e }

.key-mark rect { fill: #fff; stroke: #1d1a17; stroke-width: 0.2 }
.key-mark circle { fill: #fff; stroke: #1d1a17; stroke-width: 0.35 }
.key-mark path { stroke: #1d1a17; stroke-width: 0.3 }
.key-mark { font-size: 3.8px; font-weight: bold; text-anchor: middle }
.key-mark .disc { fill: var(--ink); stroke: #fff }
.key-mark .earlier { font-style: italic; font-weight: normal }
.key-mark.black rect { fill: #3b3632 }
.key-mark.black text, .key-mark .on-disc { fill: #fff }
.key-mark.black path { stroke: #fff }
.key-mark.fork rect { fill: #ffdf8a }

/* In gray, this red is as dark as a black key, so there the flag's colors are swapped. */
.key-flag polygon, .key-mark.black .key-flag text { fill: #a3140f }
.key-flag text, .key-mark.black .key-flag polygon { fill: #fff }

.curve, .leader { fill: none; stroke: var(--ink); stroke-linecap: round }
.curve { stroke-width: var(--arc-width, 0.7) }
.check .curve { stroke-dasharray: 2.2 1.8 }
.remind .curve { stroke-dasharray: 0 1.4 }
.leader { stroke-width: 0.35; stroke-dasharray: 0 0.9 }
.arrow { fill: var(--ink) }

.plate { fill: color-mix(in srgb, var(--ink) 7%, #fff); stroke: var(--ink); stroke-width: var(--plate-edge, 0.35) }
.check .plate { fill: #fff }
.remind .plate { fill: #fff6c9 }
.headline { font-weight: bold }
.wording { font-style: italic }
.remark { fill: #4a443e }

.step-number circle { fill: var(--ink) }
.step-number rect { fill: #fff; stroke: var(--ink); stroke-width: 0.5 }
.step-number text { font-weight: bold; text-anchor: middle }
.tune .step-number text { fill: #fff }

.flag rect { fill: #a3140f }
.flag path { fill: #fff; stroke: #fff; stroke-width: 0.35; stroke-linejoin: round }
.flag text { fill: #fff }

svg { display: block; width: 100% }

.floor, .rim { stroke: var(--paper); stroke-width: 5; stroke-linejoin: round; transition: fill 0.4s }
.floor { fill: var(--wash) }
.rim { fill: var(--fill) }

text { fill: var(--on-fill); text-anchor: middle; dominant-baseline: central }
text.name { font-weight: 700 }

.flow-line, .flow-arrow { fill: none; stroke: var(--input); stroke-linecap: round; stroke-linejoin: round }
.flow-line { stroke-width: 2; stroke-dasharray: 0.1 8 }
.flow-arrow { stroke-width: 2.5 }

.sector { transition: opacity 0.2s }
.sector[data-stage="ward"] { cursor: pointer }
[data-drop="barred"] { opacity: 0.35 }
[data-drop="chosen"] .floor { fill: color-mix(in srgb, var(--success-mark) 35%, var(--wash)) }
[data-drop="refusing"] .floor { fill: color-mix(in srgb, var(--destructive) 25%, var(--wash)) }

/* Each house sets its own color, and the scene sets --light to the color of the hour. */
.wall { fill: color-mix(in oklab, currentColor 34%, var(--light)) }
.roof, .awning { fill: color-mix(in oklab, currentColor var(--trim), #1b1530) }
.wall, .roof, .awning, .pane { transition: fill 1.2s }
text { text-anchor: middle; font-size: 14px; font-weight: 600; fill: var(--lettering) }
.sign { fill: white; font-size: 15px; letter-spacing: 0.04em }

.window { cursor: pointer; transition: opacity 0.3s }
.pane { fill: var(--pane); stroke: #fffa; stroke-width: 2 }
.window:hover .pane { stroke: white; stroke-width: 4 }
.gloom { fill: #8b8aa0; stroke: white; stroke-width: 1.5 }
[data-mood="sore"] .gloom { fill: #4b4763 }
[data-mood="fed_up"] .gloom { fill: #b3122e }
.vacant .pane { fill: #191631; stroke: #fff2 }
.vacant text { opacity: 0.5 }
.lit .pane { fill: #ffe58a; stroke: white; stroke-width: 4; transition-duration: 0.3s }
.dimmed { opacity: 0.6 }

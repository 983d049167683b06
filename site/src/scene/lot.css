.zenith { stop-color: var(--zenith) }
.horizon { stop-color: var(--horizon) }
.asphalt { fill: var(--asphalt) }
.pavement { fill: color-mix(in oklab, var(--asphalt) 72%, white) }
.asphalt, .pavement, stop { transition: fill 1.2s, stop-color 1.2s }

.stars, .clouds, .stall, .cracks, .spray, .wire, .bulbs { fill: none; stroke-linecap: round; stroke-linejoin: round }
.stars { stroke: white; stroke-width: 3 }
.clouds { stroke: white; stroke-width: 16 }
.stall { stroke: #ffffff22; stroke-width: 4 }
.cracks { stroke: #0003; stroke-width: 2 }
.spray { stroke: #ff7ab899; stroke-width: 4 }
.wire { stroke: #0008 }
.bulbs { stroke: #ffe9a3; stroke-width: 6; stroke-dasharray: 0 25.5 }
.halo { stroke: #ffd96633; stroke-width: 17 }

.stencil { text-anchor: middle; font-size: 26px; font-weight: 800; letter-spacing: 0.2em; fill: #ffe58acc }
.countdown { font-size: 76px; letter-spacing: 0.06em; text-transform: uppercase }

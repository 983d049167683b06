/* A rival troupe keeps its own time. */
.troupe { --beat: 0.7s }
.troupe.rival { --beat: 0.45s }

.dancer { cursor: pointer }
text { text-anchor: middle; font-size: 14px; font-weight: 600; fill: #fff6e6 }
.leader text, .lit text { font-size: 17px; fill: #ffe07a }
.shadow { fill: #0005 }
.lit .shadow { fill: #ffe07a }
.legs, .arm { fill: none; stroke-linecap: round; stroke-linejoin: round }
.legs { stroke: #17142b; stroke-width: 8 }
.arm { stroke-width: 5.5 }
.sash { stroke: white; stroke-width: 1.5; stroke-linejoin: round }
.spotlight { pointer-events: none }
.spotlight ellipse { fill: #fffbe8bb }
.speaker { fill: #17142b; stroke: #b9b3d6; stroke-width: 1.5 }
.notes { fill: none; stroke: #ffe07a; stroke-width: 2 }

.arriving { animation: arrive 1.6s ease-in-out forwards }
.body, .arm, .notes { animation: var(--beat) ease-in-out infinite alternate }
.body { animation-name: sway; transform-origin: 0 -22px }
.arm { animation-name: wave }
.left { transform-origin: -10px -44px }
.right { transform-origin: 10px -44px }
.notes { animation-name: float }

@keyframes arrive { from { opacity: 0 } 20% { opacity: 1 } to { translate: 0 0 } }
@keyframes sway { from { rotate: -6deg } 50% { translate: 0 2px } to { rotate: 6deg } }
@keyframes wave { from { rotate: -35deg } to { rotate: 35deg } }
@keyframes float { to { translate: 3px -6px } }

@media (prefers-reduced-motion: reduce) {
  .arriving { animation-duration: 0s }
  .body, .arm, .notes { animation: none }
}

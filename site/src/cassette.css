.cassette { display: block; width: 100%; overflow: visible; filter: drop-shadow(0 0.4rem 0.6rem #0008) }

.shell-body { fill: #19151a; stroke: #5a4d55; stroke-width: 2 }
.paper { fill: var(--paper) }
.ink, .recess { fill: var(--ink) }
.rule { stroke: #2a222655 }
.glass { fill: #9b9096 }
.foot { fill: #241e24; stroke: #5a4d55; stroke-width: 1.5 }
.hole { fill: #000 }
.screw { fill: #6d6268 }

.side-letter { fill: var(--paper); font: 800 22px var(--font-heading); text-anchor: middle }
.name { fill: #24408e; font-family: var(--typed); font-weight: 700 }
.fine-print { fill: var(--ink); font-size: 8px; font-weight: 700; letter-spacing: 1.5px; text-anchor: middle }

/* A song plays for a second, so the reels turn without a break from one to the next. */
.wound { fill: #4a2917; transition: r 1s linear }
.hub { transition: rotate 1s linear }
.rim { fill: #000; stroke: var(--paper); stroke-width: 5 }
.teeth { fill: none; stroke: var(--paper); stroke-width: 6; stroke-dasharray: 1 2 }

.winding { animation: wind 0.25s ease-in-out infinite alternate }
.pencil { display: block; width: 100% }

@keyframes wind { from { rotate: -12deg } to { rotate: 12deg } }

.diagram { display: block; width: 100%; height: auto; overflow: visible; text-anchor: middle }

.stage { fill: light-dark(#2b1d2a, #120b12); stroke: light-dark(#2b1d2a, #5b4659); stroke-width: 4; stroke-linejoin: round }
.stage-name { fill: #c9b3c6; font-size: 18px; letter-spacing: 0.3em }
.signer { fill: #fff6dc }
.light { fill: var(--limelight); opacity: 0.33 }

.seats { fill: var(--tone-ink); text-decoration: none; outline: none }
.floor { fill: var(--tone-fill); stroke: var(--tone-edge); stroke-width: 2; stroke-linejoin: round }
.rows { fill: none; stroke: var(--tone-ink); stroke-width: 6; stroke-dasharray: 0 12; stroke-linecap: round; opacity: 0.3 }
.name { font-weight: 600 }
.tone-unwatched .floor { stroke-dasharray: 6 5 }
.seats[href]:is(:hover, :focus-visible) .floor { stroke: var(--foreground); stroke-width: 4; stroke-dasharray: none }

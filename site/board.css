/* The drawing is a blueprint, whether the rest of the page is light or dark. */
.board {
  --paper: #0b1c30;
  --panel: #14304d;
  --ink: #e6f0fa;
  --faint: #93abc4;
  --supply: #3db8f5;
  --returning: #a995ee;
  --pumped: #48cdb4;
  --isolated: #ffc933;
  --trouble: #ff6470;
  overflow: hidden;
  border-radius: 12px;
  background: var(--paper);
  color: var(--ink);
}

.drawing { display: block; width: 100%; user-select: none }
.board text { fill: var(--faint); font-size: 15px; text-anchor: middle; dominant-baseline: central }
.board .heading, .board .tag { fill: var(--ink); font-weight: 650 }
.board .heading { font-size: 17px }
.board .main-name { fill: var(--water); font-size: 13px; letter-spacing: 0.2em; text-transform: uppercase }

.supply { --water: var(--supply) }
.returning { --water: var(--returning) }
.pumped { --water: var(--pumped) }

.line, .halo, .detail, .lights { fill: none; stroke-linejoin: round }
.line { stroke: var(--water); stroke-width: 5; stroke-linecap: round }
.weld { fill: var(--water) }

/* These make thin things easy to hit, and light up to mark them. */
.halo { stroke: transparent; stroke-width: 20; transition: stroke 0.15s }
.spot { fill: transparent; transition: fill 0.15s }

.valve { fill: var(--paper); stroke: var(--ink); stroke-width: 1.6; stroke-linejoin: round }
.body { fill: var(--panel); stroke: var(--ink); stroke-width: 1.6 }
.detail { stroke: var(--faint); stroke-width: 1.2 }
.blade { fill: var(--faint) }

.walls { fill: color-mix(in srgb, var(--panel) 45%, var(--paper)); stroke: color-mix(in srgb, var(--faint) 45%, var(--paper)) }
.rack { fill: var(--paper); stroke: var(--faint) }
.lights { stroke: var(--supply); stroke-width: 2 }

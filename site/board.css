/* The drawing is a blueprint, whether the rest of the page is light or dark. */
.board {
  --paper: #0b1c30;
  --panel: #14304d;
  --ink: #e6f0fa;
  --faint: #93abc4;
  --supply: #3db8f5;
  --returning: #a995ee;
  --pumped: #48cdb4;
  --isolated: #ffc933;
  --trouble: #ff6470;
  --job: #ff7be9;
  --waiting: #ffa14f;
  overflow: hidden;
  border-radius: 12px;
  background: var(--paper);
  color: var(--ink);
}

.drawing { display: block; width: 100%; max-height: max(28rem, 100dvh - 13rem); user-select: none }
.board text { fill: var(--faint); font-size: 15px; text-anchor: middle; dominant-baseline: central }
.board .heading, .board .tag { fill: var(--ink); font-weight: 650 }
.board .heading { font-size: 17px }
.board .main-name { fill: var(--water); font-size: 13px; letter-spacing: 0.2em; text-transform: uppercase }

.supply { --water: var(--supply) }
.returning { --water: var(--returning) }
.pumped { --water: var(--pumped) }

.line, .halo, .detail, .lights { fill: none; stroke-linejoin: round }
.line { stroke: var(--water); stroke-width: 5; stroke-linecap: round }
.weld { fill: var(--water) }

/* These make thin things easy to hit, and light up to mark them. */
.halo { stroke: var(--glow, transparent); stroke-width: 18; transition: stroke 0.15s }
.spot { fill: var(--glow, transparent); transition: fill 0.15s }

.valve { fill: var(--paper); stroke: var(--ink); stroke-width: 1.6; stroke-linejoin: round }
.body { fill: var(--panel); stroke: var(--ink); stroke-width: 1.6 }
.detail { stroke: var(--faint); stroke-width: 1.2 }
.blade { fill: var(--faint) }

.walls { fill: color-mix(in srgb, var(--panel) 45%, var(--paper)); stroke: color-mix(in srgb, var(--faint) 45%, var(--paper)) }
.rack { fill: var(--paper); stroke: var(--faint) }
.lights { stroke: var(--supply); stroke-width: 2 }

.board > header, .key { display: flex; flex-wrap: wrap; align-items: center; gap: 0.3rem 1rem; margin: 0; padding: 0.6rem 1rem; color: var(--faint) }
.board .segmented, .board button { background: var(--panel); color: var(--ink) }
.board button:hover { background: color-mix(in srgb, var(--ink) 12%, var(--panel)) }
.board button[aria-pressed="true"] { background: var(--ink); color: var(--paper) }
.board > header p { margin: 0 }
.key { min-height: 3rem; padding-inline-end: 8rem; font-size: 0.8rem; list-style: none }
.key li { display: flex; align-items: center; gap: 0.3rem; margin: 0 }
.key svg { width: 1.5rem; height: 1.5rem }

/* The zoom buttons go beside the key, where they can't cover a valve. */
.board .zoomable { overflow: visible }
.board .zoomable-buttons { bottom: -2.5rem }

.total .figure { fill: var(--supply); font-size: 46px; font-weight: 300 }
.short .figure, .short .reading { fill: var(--trouble) }
.short .walls { fill: color-mix(in srgb, var(--trouble) 16%, var(--paper)); stroke: var(--trouble) }
.short .lights { stroke: var(--trouble) }
.board .duty { font-size: 14px }
.running .blade { fill: var(--supply) }
.cut-off .body { fill: var(--paper); stroke: var(--faint); stroke-dasharray: 4 4 }

.piece, .socket { cursor: pointer; outline: none }
.blocked { --glow: color-mix(in srgb, var(--trouble) 50%, transparent) }
.blocked:not(.lost, :hover) .halo { stroke-opacity: 0.6 }
.blocked .body { stroke: var(--trouble); stroke-width: 2.5 }
.repairing .blocked { --glow: color-mix(in srgb, var(--trouble) 22%, transparent) }
.waiting :is(.spot, .body) { stroke: var(--waiting); stroke-width: 2; stroke-dasharray: 4 3 }
.waiting:not(.lost, .in-job, :hover, :focus-visible) .halo { stroke: color-mix(in srgb, var(--waiting) 40%, transparent); stroke-dasharray: 5 2 }
.repairing .waiting { --waiting: #a8733f }
.board .lost { --glow: color-mix(in srgb, var(--isolated) 16%, transparent) }
.board .selected { --glow: color-mix(in srgb, var(--isolated) 50%, transparent) }
.board .in-job { --glow: color-mix(in srgb, var(--job) 16%, transparent) }
.board .in-job.selected { --glow: color-mix(in srgb, var(--job) 50%, transparent) }
.board :is(.piece, .socket):is(:hover, :focus-visible) { --glow: color-mix(in srgb, var(--ink) 35%, transparent) }
.piece:is(:hover, :focus-visible) .body { stroke-width: 3.5 }

.lost :is(.line, .body, .valve) { stroke: var(--isolated) }
.lost :is(.weld, .duty) { fill: var(--isolated) }
.lost .body { fill: color-mix(in srgb, var(--isolated) 20%, var(--paper)) }
.closed .valve { fill: var(--isolated); stroke: var(--ink) }
.in-job :is(.line, .body, .valve) { stroke: var(--job) }
.in-job .line { stroke-dasharray: 1 9 }
.in-job :is(.weld, .duty) { fill: var(--job) }
.in-job .body { fill: color-mix(in srgb, var(--job) 30%, var(--paper)) }
.held .valve { fill: var(--job); stroke: var(--ink) }
.vacancy { fill: var(--panel); stroke: var(--ink); stroke-width: 1.4 }
.lock { pointer-events: none }
.lock circle { fill: var(--isolated); stroke: var(--paper); stroke-width: 2 }
.lock.held circle { fill: var(--job) }
.lock text { fill: #0b1c30; font-size: 13px; font-weight: 700 }

.current { fill: none; stroke: white; stroke-width: 2.5; stroke-linecap: round; stroke-dasharray: 2 14; pointer-events: none }

/* Each step repaints the drawing, so there are only 30 a second. */
@media screen and (prefers-reduced-motion: no-preference) {
  .current { animation: drift 0.8s steps(24) infinite }
  .current.backward { animation-direction: reverse }
  .running .fan { animation: turn 2s steps(60) infinite }
}

@keyframes drift { to { stroke-dashoffset: -16 } }
@keyframes turn { to { transform: rotate(1turn) } }

@media print {
  .board { --paper: white; --panel: #eef3f8; --ink: black; --faint: #456; --isolated: #e09400; --job: #d94fc2; --waiting: #c45f00 }
  .board > header, .board .zoomable-buttons, .current, .socket { display: none }

  /* Paper gets the whole plant. The zoom is an inline style, which stays for the screen. */
  .board .zoomable-picture { scale: none !important; translate: none !important; transition: none !important }
}

.board {
  display: block;
  width: min(100cqw, 100cqh * 218 / 168);
  border-radius: 12px;
  background: var(--mat);
  box-shadow: 0 1px 2px #0003, 0 10px 30px -12px #0007;
  cursor: crosshair;
  touch-action: none;
  user-select: none;
}

.board :global(*) { pointer-events: none }

.mat path { stroke: #fff2; stroke-width: 0.15 }
.mat path.major { stroke: #fff4; stroke-width: 0.25 }
.mat text { fill: #fff9; font-size: 2.4px; text-anchor: middle }

.sheet { fill: var(--sheet); fill-rule: evenodd }
.sheet-shadow { fill: #0006; fill-rule: evenodd }
.frame { fill: none; stroke: #8a642655; stroke-width: 0.2; stroke-dasharray: 1.2 1.2 }

.bridge.automatic { stroke: var(--automatic) }
.bridge.placed, .proposed { stroke: var(--placed) }
.bridge.aimed-at { stroke: color-mix(in srgb, var(--placed) 55%, white) }
.proposed { opacity: 0.6 }

.guides { stroke: #b0782a; stroke-width: 0.25; stroke-dasharray: 2 1.5 }
.brush { fill: #fff3; stroke: #fff; stroke-width: 0.25; filter: drop-shadow(0 0 0.3px #000) }

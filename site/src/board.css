.board {
  display: block;
  width: min(100cqw, 100cqh * 218 / 168);
  border-radius: 12px;
  background: var(--mat);
  box-shadow: 0 1px 2px #0003, 0 10px 30px -12px #0007;
  cursor: crosshair;
  touch-action: none;
  user-select: none;
}

.board:focus:not(:focus-visible) { outline: none }
.board :global(*) { pointer-events: none }

.mat path { stroke: #fff2; stroke-width: 0.15 }
.mat path.major { stroke: #fff4; stroke-width: 0.25 }
.mat text { fill: #fff9; font-size: 2.4px; text-anchor: middle }

.stencil { transform-origin: 0 150px; transition: transform 0.12s ease-out, opacity 0.12s }

.tool-dab .stencil { will-change: transform, opacity }

.stencil.lifted {
  opacity: 0;
  transform: translate(30px, -70px) rotate(-9deg) scale(1.08);
  transition: transform 0.8s ease-in, opacity 0.35s 0.45s;
}

@media (prefers-reduced-motion: reduce) {
  .stencil.lifted { transform: none }
}

.sheet { fill: var(--sheet); fill-rule: evenodd }
.sheet-shadow { fill: #0006; fill-rule: evenodd }
.frame { fill: none; stroke: #8a642655; stroke-width: 0.2; stroke-dasharray: 1.2 1.2 }

.bridge.automatic { stroke: var(--automatic); animation: appear 0.5s }
.bridge.placed, .proposed { stroke: var(--placed) }
.bridge.aimed-at { stroke: color-mix(in srgb, var(--placed) 55%, white) }
.proposed { opacity: 0.6 }

@keyframes appear {
  from { stroke: white }
}

.guides { stroke: #b0782a; stroke-width: 0.25; stroke-dasharray: 2 1.5 }
.sponge { fill: none; stroke: #0007; stroke-width: 0.3; stroke-dasharray: 1 1 }
.brush { fill: #fff3; stroke: #fff; stroke-width: 0.25; filter: drop-shadow(0 0 0.3px #000) }

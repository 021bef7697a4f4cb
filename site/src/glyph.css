.glyph { display: block; margin: 0; width: 100%; height: auto; fill: currentColor; overflow: visible }
.definitions { position: absolute; width: 0; height: 0 }

.surviving { color: var(--old-paint, var(--red-ochre)); fill: currentColor; transition: color 1.2s }
.recarved { color: var(--new-paint, var(--maya-blue)); fill: currentColor; transition: color 1.2s }
.scar { fill: #a29377 }
.plaster { fill: var(--plaster, #f7f1e0); transition: fill 1.2s }

.shell-outline { fill-opacity: 0.22; stroke: currentColor; stroke-width: 3.4; stroke-linejoin: round }
.shell-ribs { fill: none; stroke: currentColor; stroke-width: 2.4; stroke-linecap: round }

.clashes { position: relative }
.tracing { color: #fffdf5; fill: #fffdf540; stroke: #fffdf5; stroke-width: 1.2 }
.halo { stroke: white; stroke-width: 4.4; stroke-linecap: round }
.clash { stroke: #e01e0a; stroke-width: 2.2; stroke-linecap: round }

@media (prefers-reduced-motion: no-preference) {
  .recarved { animation: chisel 0.45s steps(7) }
}

@keyframes chisel {
  from { clip-path: inset(0 100% 0 0) }
  to { clip-path: inset(0) }
}

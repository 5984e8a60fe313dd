li { margin: 0; }
li > svg { display: block; width: 100%; touch-action: manipulation; }
.face { filter: drop-shadow(0 3px 2px #0004); }
.tile-buttons { display: flex; justify-content: center; }

/* An outline doesn't take the pointer, which would put it out again. */
.edge { fill: transparent; stroke-width: 4; stroke-linejoin: round; cursor: pointer; outline: none; pointer-events: fill; }
.edge:focus-visible { stroke: var(--foreground); fill: #fff4; }

@media (hover: hover) {
  .edge:hover { fill: #fff4; }
}

.edge.partner { stroke: #0fb56f; stroke-width: 7; fill: #fff3; }
.name, .flag { pointer-events: none; }
.flag circle { fill: #fff; stroke: var(--grout); stroke-width: 2; }
.flag text { fill: #c0281a; font: 800 17px var(--font-sans); text-anchor: middle; }

.plan { display: block; width: 100%; height: 100%; touch-action: manipulation; user-select: none; }

.cell { fill: transparent; cursor: pointer; outline: none; pointer-events: fill; }
.cell.vacant { stroke: var(--input); stroke-width: 1.5; }

/* It's dashed, so that it can't be taken for his frame. */
.cell:focus-visible { fill: #fff4; stroke: var(--foreground); stroke-width: 7; stroke-dasharray: 17 8; }

@media (hover: hover) {
  .cell:hover { fill: #fff4; }
  .cell.vacant:hover { fill: #8883; }
}

.clashes { pointer-events: none; }
.clash circle { fill: #fff; stroke: var(--grout); stroke-width: 3; }
.clash path { stroke: #c0281a; stroke-width: 5; stroke-linecap: round; }

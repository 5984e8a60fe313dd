section { margin-top: 1rem; }
h2, p { margin: 0; }
.tally { margin-left: 0.3rem; font: 0.85rem var(--font-sans); color: var(--muted-foreground); }

ul {
  display: grid;
  grid-template-columns: repeat(var(--per-row, 9), minmax(0, 1fr));
  gap: 0.6rem;
  margin: 0.8rem 0 0;
  padding: 0;
  list-style: none;
}

li { margin: 0; }

.leaf {
  position: relative;
  display: grid;
  justify-items: center;
  gap: 0;
  width: 100%;
  padding: 0.2rem 0.2rem 0.6rem;
  border: 1px solid var(--border);
  border-radius: 12px;
  background: var(--panel);
}

button.leaf:hover { border-color: var(--foreground); }
.leaf > svg { width: 100%; height: auto; }
.leaf strong { font: 700 1.5rem/1.1 var(--font-heading); }
.leaf small { color: var(--muted-foreground); }

.missing { border: 1px dashed var(--input); background: none; color: var(--muted-foreground); }
.missing path { stroke: var(--input); vector-effect: non-scaling-stroke; }

.star { position: absolute; bottom: 1.85rem; left: calc(50% + 1rem); color: #b97d08; }
.star :global(svg) { fill: #f4c33f; }

@media (max-width: 68rem) { ul { --per-row: 6; } }
@media (max-width: 42rem) { ul { --per-row: 3; } }

/* A sheet of paper, so that the plan can't be taken for his floor. */
.planner {
  display: grid;
  flex: 1;
  grid-template: "plan controls" 1fr "plan outcome" auto / minmax(0, 1fr) 16.5rem;
  gap: 0.5rem 0.75rem;
  padding: 0.75rem;
  background: var(--panel);
}

.sheet { grid-area: plan; contain: size; }
.controls { grid-area: controls; display: grid; align-content: start; gap: 0.6rem; }
.outcome { grid-area: outcome; display: grid; gap: 0.5rem; }
p { margin: 0; }

.sides { display: grid; grid-template-columns: 1fr 1fr; gap: 0.75rem; }
.sides label { display: flex; align-items: center; gap: 0.5rem; margin: 0; }
.sides select { flex: 1; min-width: 0; }

.palette { display: grid; grid-template-columns: repeat(auto-fill, minmax(2.9rem, 1fr)); gap: 0.3rem; }
.palette button { flex-direction: column; gap: 0; height: 3rem; padding: 0; border-color: var(--border); font-size: 0.75rem; }
.palette button[aria-pressed="true"] { border-color: var(--foreground); box-shadow: inset 0 0 0 1px var(--foreground); }
.swatch { width: 2.7rem; height: 2.7rem; }

.hint { font-size: 0.85rem; color: var(--muted-foreground); }
.standing { display: grid; align-items: center; min-height: 2lh; font-weight: 600; }
.standing.repeating { color: var(--blue-ink); }

@container (max-width: 36rem) {
  .planner { grid-template: "controls" "plan" "outcome" / minmax(0, 1fr); }
  .sheet { justify-self: center; width: min(100% + 1.5rem, 24rem); margin-inline: -0.75rem; aspect-ratio: 1; }
}

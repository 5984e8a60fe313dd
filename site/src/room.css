.scenes { margin: 0 0 -0.25rem; }

.room {
  position: relative;
  display: flex;
  margin: 0;
  padding: 0;
  flex: 1;
  container-type: inline-size;
  min-height: clamp(22.5rem, 100svh - 23.75rem, min(36rem, 40vw));
  overflow: hidden;
  border: 10px solid #5b3d2a;
  border-color: #6b4932 #553826 #482f20 #61422d;
  border-radius: 6px;
  /* Combed mortar, lit from the middle. */
  background:
    radial-gradient(ellipse at center, #fff2, #0003),
    repeating-radial-gradient(circle at 0 100%, #0000 0 6px, #00000012 6px 9px) 0 0 / 150px 110px,
    #7a736a;
}

/* The shadow of the walls. */
.room::after { content: ""; position: absolute; inset: 0; box-shadow: inset 0 3px 16px #0008; pointer-events: none; }

.floor { position: absolute; width: 100%; height: 100%; user-select: none; scroll-margin: 1rem; }

.gap { fill: #fffc; font: 700 48px var(--font-heading); text-anchor: middle; dominant-baseline: central; }
.chalk { fill: #fff1; stroke: #fffb; stroke-width: 4; stroke-dasharray: 16 9; }
.lens { transition: translate 0.25s ease-out; }
.lens circle { fill: #e4f4ff44; stroke: #e3b84f; stroke-width: 12; }
.lens path { stroke: var(--grout); stroke-width: 24; stroke-linecap: round; }

.shade { fill: #2b100022; }
.frame-shadow { fill: none; stroke: var(--grout); stroke-width: 20; stroke-linejoin: round; }
.frame { fill: none; stroke: #fff; stroke-width: 9; stroke-linejoin: round; }
.repeats { stroke: #fff; stroke-width: 5; stroke-dasharray: 14 11; }
.tag rect { fill: var(--grout); stroke: #fff; stroke-width: 4; }
.tag text { fill: #fff; font: 600 36px var(--font-sans); text-anchor: middle; }

.caption {
  position: absolute;
  bottom: 0.6rem;
  left: 0.6rem;
  max-width: calc(100% - 1.2rem);
  margin: 0;
  padding: 0.3rem 0.7rem;
  border-radius: 1rem;
  background: var(--panel);
  box-shadow: 0 1px 5px #0007;
  font-size: 0.85rem;
}

/* High contrast takes the mortar away, and leaves a drawing's colors as they are. */
@media (forced-colors: active) {
  .gap { fill: CanvasText; }
  .chalk, .lens path { stroke: CanvasText; }
}

@media (max-width: 56rem) {
  .room { min-height: min(92vw, 28rem); }
}

@container (max-width: 44rem) {
  .dry-run { scale: 0.66; }
}

@media (prefers-reduced-motion: no-preference) {
  .spreading { animation: settle 0.3s ease-out backwards; }
  .repeats { animation: appear 0.5s 1.2s backwards; }
}

@keyframes settle { from { opacity: 0; translate: 0 -35px; } }
@keyframes appear { from { opacity: 0; } }

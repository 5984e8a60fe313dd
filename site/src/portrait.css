.portrait { display: block; width: 100%; overflow: visible; }

.head, .hat, .brow, .eye, .pupil, .mouth, .mustache, .magnifier, .sweat {
  transform-box: fill-box;
  transform-origin: center;
  transition: transform 0.35s, opacity 0.35s;
}

.skin { fill: #f0c4a0; }
.flush { fill: #e39f80; }
.pupil { fill: var(--grout); }
.brow { fill: none; stroke: #6d625c; stroke-width: 5; stroke-linecap: round; }
.mustache { fill: #6d625c; }
.sweat { fill: #7fb8e6; opacity: 0; }
.magnifier { opacity: 0; transform: translateY(30px); }
.magnifier path { stroke: var(--grout); stroke-width: 7; stroke-linecap: round; }
.magnifier circle { fill: #e4f4ff55; stroke: #dc9c1c; stroke-width: 4; }

/* A mood sets how far he frowns, lifts his brows, opens his eyes, gapes and droops. */
.brow.first { transform: translateY(var(--lift, 0)) rotate(var(--frown, 0deg)); }
.brow.second { transform: translateY(var(--lift, 0)) rotate(calc(-1 * var(--frown, 0deg))); }
.eye { transform: scaleY(var(--open, 0.8)); }
.mouth { fill: #7a2d22; transform: scaleY(var(--gape, 0.2)); }
.mustache.first { transform-origin: right; transform: rotate(calc(-1 * var(--droop, 0deg))); }
.mustache.second { transform-origin: left; transform: rotate(var(--droop, 0deg)); }

.stern { --frown: 14deg; --lift: 3px; }
.peering { --frown: 20deg; --lift: 3px; --open: 1; }
.smug { --frown: -6deg; --open: 0.45; --droop: -16deg; --gape: 0.4; }
.wary { --frown: 16deg; --lift: 4px; --open: 0.7; --droop: 6deg; }
.rattled { --frown: -18deg; --open: 1.15; --droop: 14deg; --gape: 0.7; }
.outwitted { --frown: -22deg; --lift: -5px; --open: 1.4; --droop: 24deg; --gape: 1.2; }
.weary { --frown: -14deg; --lift: 4px; --open: 0.3; --droop: 22deg; }

.peering .magnifier { opacity: 1; transform: none; }
.smug .head { transform: rotate(-6deg); }
.weary .head { transform: translateY(4px) rotate(5deg); }
.wary .brow.second { transform: translateY(-2px) rotate(8deg); }
.rattled .sweat, .outwitted .sweat { opacity: 1; }
.rattled .hat { transform: translateY(-3px) rotate(-9deg); }
.outwitted .hat { transform: translate(8px, -22px) rotate(18deg); }

@media (prefers-reduced-motion: no-preference) {
  .peering .pupil { animation: scan 0.5s ease-in-out infinite alternate; }
}

@keyframes scan { from { translate: -3px 1px; } to { translate: 3px 1px; } }

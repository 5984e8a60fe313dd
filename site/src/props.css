.prop { position: absolute; width: 14%; filter: drop-shadow(2px 5px 4px #0009); }
.plant { top: 0.2rem; left: 0.2rem; }
.corner { right: 0.6rem; bottom: 0.6rem; }

/* She moves in once the floor is down. */
@media (prefers-reduced-motion: no-preference) {
  .cat { animation: move-in 0.6s 2s ease-out backwards; }
}

@keyframes move-in { from { translate: 130% 0; } }

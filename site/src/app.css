main { display: grid; gap: 1rem; max-width: 82rem; margin: auto; padding: 1rem clamp(0.6rem, 2vw, 1.5rem) 3rem; }

header { display: flex; flex-wrap: wrap; align-items: center; gap: 0.5rem; scroll-margin: 1rem; }
hgroup { margin: 0 auto 0 0; }
h1 { margin: 0; font-size: clamp(1.5rem, 3vw, 2rem); }
hgroup p { margin: 0; }

.site { display: grid; grid-template-columns: 24rem minmax(0, 1fr); gap: 1rem; }
.scene { display: flex; flex-direction: column; gap: 0.75rem; scroll-margin: 0.5rem; }

@media (max-width: 56rem) {
  .site { grid-template-columns: minmax(0, 1fr); }
}

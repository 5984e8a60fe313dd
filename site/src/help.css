.help { display: grid; gap: 0.75rem; }
.help > *, h2, figure { margin: 0; }
header { display: flex; align-items: center; justify-content: space-between; }
ol, ul { display: grid; gap: 0.3rem; padding-left: 1.3rem; }

.pairs { display: grid; grid-template-columns: repeat(3, 1fr); gap: 0.75rem; }
.pairs svg { display: block; width: 100%; }
figcaption { font-size: 0.85rem; text-align: center; }

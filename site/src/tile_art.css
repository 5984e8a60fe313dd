.blue.tab { fill: #1f4f8f; }
.blue.notch { fill: #5f93c9; }
.red.tab { fill: #ad3a26; }
.red.notch { fill: #df7a58; }
.gold.tab { fill: #dc9c1c; }
.gold.notch { fill: #f4d074; }

.grout { fill: none; stroke: var(--grout); stroke-width: 2; stroke-linejoin: round; stroke-linecap: round; }
.rosette { fill: var(--porcelain); }
.eye { fill: var(--grout); }
.letter { fill: var(--grout); font: 700 26px var(--font-heading); text-anchor: middle; }

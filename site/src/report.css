.report { display: grid; grid-template-columns: 8.5rem minmax(0, 1fr) auto; align-items: center; gap: 0.9rem; }

.inspector { border-radius: 50% 50% 8px 8px; background: var(--backdrop); }

.speech {
  position: relative;
  display: flex;
  align-items: center;
  justify-content: space-between;
  gap: 0.5rem 0.9rem;
  min-height: 9rem;
  padding: 0.8rem 1.1rem;
  border: 1px solid var(--border);
  border-radius: 14px;
  background: var(--panel);
}

.speech::before {
  content: "";
  position: absolute;
  left: -9px;
  width: 16px;
  height: 16px;
  border: inherit;
  border-width: 0 0 1px 1px;
  background: inherit;
  rotate: 45deg;
}

.speech p { margin: 0; }
.speech .quip { margin-bottom: 0.4rem; font: italic 600 1.25rem/1.2 var(--font-heading); }
.speech .answer { margin-bottom: 0.2rem; font-size: 0.9rem; font-weight: 700; }
.detail { font-size: 0.9rem; color: var(--muted-foreground); }

.stamp {
  display: grid;
  flex: none;
  padding: 0.35rem 0.6rem;
  border: 4px double;
  border-radius: 8px;
  color: var(--red-ink);
  font-size: 0.7rem;
  letter-spacing: 0.08em;
  text-align: center;
  text-transform: uppercase;
  rotate: -7deg;
}

.stamp.scored { min-width: 5rem; color: var(--blue-ink); }
.stamp strong { font: 700 2.8rem/1 var(--font-heading); letter-spacing: 0; }

.clipboard {
  position: relative;
  margin: 0.4rem 0 0;
  padding: 0.5rem 0.3rem 0.3rem;
  border: 6px solid #a97b4f;
  border-radius: 9px;
  background: #fffcf4;
  color: var(--grout);
  font-size: 0.72rem;
}

/* The clip. */
.clipboard::before { content: ""; position: absolute; inset: -11px 35% auto; height: 17px; border-radius: 6px 6px 2px 2px; background: linear-gradient(#d5d5d2, #8d8d8a); }

.clipboard p { margin: 0; font-weight: 600; line-height: 1.2rem; text-align: center; }
.clipboard ol { display: grid; grid-template: repeat(6, 1.5rem) / repeat(6, 1.95rem); gap: 2px; margin: 0; padding: 0; list-style: none; }
.clipboard li { display: grid; margin: 0; border-radius: 5px; }
.clipboard li.circled, dt.circled { border-radius: 0.75rem; }

.clipboard button {
  min-height: 0;
  padding: 0;
  border: 1px solid #a97b4f;
  border-radius: inherit;
  background: none;
  color: inherit;
  font: inherit;
  text-align: center;
  cursor: pointer;
  touch-action: manipulation;
}

.clipboard button:focus-visible { outline: 2px solid var(--grout); outline-offset: 1px; }
.clipboard button[aria-disabled="true"] { border-color: #0000; opacity: 1; cursor: default; }
.clipboard:has([aria-disabled="true"]) p { opacity: 0.45; }

@media (hover: hover) {
  .clipboard button:not([aria-disabled="true"]):hover { background: #a97b4f40; }
}

.mark-key {
  display: grid;
  grid-template-columns: 1fr 1fr;
  gap: 0.4rem;
  margin: 0;
  padding: 0.6rem;
  border-radius: 9px;
  background: #fffcf4;
  color: var(--grout);
}

.mark-key div { display: flex; align-items: center; gap: 0.5rem; }
dt { flex: 0 0 1.95rem; border-radius: 5px; font-size: 0.72rem; line-height: 1.5rem; text-align: center; }
dt, dd { margin: 0; color: inherit; }

.crossed { color: #7d726b; background: linear-gradient(to top left, #0000 46%, #c0432d 48% 52%, #0000 54%); }
.open { background: #f4d074; }
.made { background: #cfe0f5; color: #1f4f8f; font-weight: 700; }
.circled { background: #1f4f8f; color: #fff; font-weight: 700; }

/* High contrast would take those backgrounds away, so there each mark is a shape in the reader's own colors. */
@media (forced-colors: active) {
  .clipboard li, dt { forced-color-adjust: none; }
  .clipboard button { border-color: CanvasText; }
  .clipboard button:focus-visible { outline-color: Highlight; }
  .untried, .open, .crossed, .made { background: Canvas; color: CanvasText; }
  .crossed { background-image: linear-gradient(to top left, #0000 46%, CanvasText 48% 52%, #0000 54%); }
  .open { outline: 3px dashed; outline-offset: -3px; }
  .made { outline: 3px solid; outline-offset: -3px; }
  .circled { background: CanvasText; color: Canvas; }
}

@media (max-width: 74rem) {
  .report { grid-template-columns: 5.5rem minmax(0, 1fr) auto; }
  .speech { flex-wrap: wrap; justify-content: center; }
  .stamp strong { font-size: 2rem; }
}

@media (max-width: 38rem), (56rem < width <= 64rem) {
  .report { grid-template-columns: 5.5rem minmax(0, 1fr); }
  .clipboard { grid-column: 1 / -1; justify-self: center; }
  .clipboard ol { grid-template-columns: repeat(6, 2.6rem); }
}

/* On a phone, each size is large enough for a finger. */
@media (max-width: 38rem) {
  .clipboard ol { grid-template: repeat(6, 2.75rem) / repeat(6, 2.75rem); font-size: 0.85rem; }
}

@media (prefers-reduced-motion: no-preference) {
  .stamp { animation: thump 0.25s ease-in; }
}

@keyframes thump { from { opacity: 0; scale: 2; } }

.workbench {
  display: flex;
  flex-direction: column;
  gap: 0.6rem;
  padding: 1rem;
  border: 1px solid var(--border);
  border-radius: 14px;
  background: var(--panel);
}

header { display: flex; align-items: center; }
h2 { margin: 0 auto 0 0; }
h2 small { font: 0.85rem var(--font-sans); color: var(--muted-foreground); }

.tools { display: grid; grid-template-columns: repeat(4, 1fr); gap: 0.35rem; }
.tools button { gap: 0.3rem; height: 2.6rem; padding: 0 0.25rem; border-color: var(--border); }
.tools button[aria-pressed="true"] { border-color: var(--foreground); box-shadow: inset 0 0 0 1px var(--foreground); }
.joint { flex: none; width: 1.6rem; height: 1.6rem; }
.instruction { min-height: 2lh; margin: 0; font-size: 0.85rem; color: var(--muted-foreground); }

.rack {
  display: grid;
  flex: 1;
  grid-template-columns: repeat(auto-fill, minmax(6.2rem, 1fr));
  align-content: start;
  gap: 0.2rem;
  margin: 0;
  padding: 0;
  list-style: none;
  outline: none;
  user-select: none;
}

.rack li { margin: 0; }

.add {
  display: flex;
  flex-direction: column;
  align-items: center;
  justify-content: center;
  width: 72%;
  aspect-ratio: 1;
  margin: 14%;
  border: 2px dashed var(--input);
  border-radius: 4px;
  font-size: 0.8rem;
  color: var(--muted-foreground);
}

.add:hover { border-color: var(--foreground); color: var(--foreground); }

.call { position: sticky; bottom: 0.5rem; height: 3rem; font-size: 1.05rem; }

.advice { min-height: 2lh; margin: 0; font-size: 0.85rem; color: var(--muted-foreground); }
.advice strong { color: var(--red-ink); }

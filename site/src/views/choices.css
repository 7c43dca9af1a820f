.choices {
  display: grid;
  grid-template-columns: 1fr 1fr 0.8fr;
  gap: 0.5rem;
}

.choice {
  display: flex;
  flex-direction: column;
  align-items: start;
  justify-content: start;
  gap: 0.1rem;
  min-width: 0;
  padding: 0.55rem 0.7rem;
  border: 1.5px solid var(--border);
  border-radius: 0.6rem;
  text-align: start;
  white-space: normal;
  transition: border-color 0.15s, background-color 0.15s;
}

.choice:hover:enabled { border-color: var(--input); }
/* A spinner would make the card jump while a warning is open. */
.choice::before { display: none; }

.choice:disabled { border-style: dashed; opacity: 0.7; }

.choice[aria-pressed="true"]:enabled {
  border-color: var(--downloads);
  background: var(--selected);
}

.choice.wait[aria-pressed="true"] { border-color: var(--input); background: var(--secondary); }

.choice.harmful[aria-pressed="true"] {
  border-color: var(--destructive);
  background: var(--destructive-soft);
}

.what { font-weight: 600; font-size: 0.875rem; }

.what small {
  font-weight: 400;
  font-size: inherit;
  color: var(--muted-foreground);
  white-space: nowrap;
}

.price { font-size: 0.8125rem; color: var(--muted-foreground); }

.price b {
  font: 600 1.3rem/1.3 var(--font-heading);
  color: var(--foreground);
  white-space: nowrap;
}

.outcome {
  display: flex;
  gap: 0.3rem;
  font-size: 0.8125rem;
  line-height: 1.3;
  color: var(--muted-foreground);
  overflow-wrap: anywhere;
}

.outcome :global(svg) { flex: none; width: 0.9rem; height: 1.05rem; }
.outcome.safe { color: var(--success); }
.harmful .outcome { color: var(--destructive); font-weight: 600; }

@media (max-width: 34rem) {
  .choices { grid-template-columns: 1fr 1fr; }
  .choice.wait { grid-column: 1 / -1; flex-direction: row; align-items: center; gap: 0.6rem; }
  .wait .price b { font-size: 1rem; }
  .wait .outcome { margin-inline-start: auto; }
}

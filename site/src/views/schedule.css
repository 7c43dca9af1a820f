.days { margin: 0; padding-block: 0.25rem; list-style: none; }

.day {
  display: grid;
  grid-template-columns: minmax(0, 1fr);
  gap: 0.6rem;
  margin: 0;
  padding-block: 0.85rem;
}

.day + .day { border-top: 1px dashed var(--border); }
.day h3 { margin: 0; font: 600 1rem/1.2 var(--font-heading); }

.day h3 small {
  margin-inline-start: 0.3rem;
  font: 400 0.8125rem var(--font-sans);
  color: var(--muted-foreground);
}

.today h3 { font-size: 1.2rem; color: var(--primary-text); }

.entry { display: flex; align-items: start; gap: 0.65rem; }
.entry b { font-weight: 600; font-size: 0.9375rem; }

.dot {
  display: grid;
  flex: none;
  place-items: center;
  width: 1.75rem;
  height: 1.75rem;
  border-radius: 50%;
  color: #0b2536;
}

.dot :global(svg) { width: 0.95rem; height: 0.95rem; }
.download .dot { background: var(--downloads); }
.call .dot { background: var(--calls); }
.expiry .dot { background: var(--expiring); }
.port .dot { background: var(--spare); }

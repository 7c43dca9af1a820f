header { display: flex; align-items: center; justify-content: space-between; gap: 0.75rem; margin: 0; }
h2 { margin: 0; }
h3 { margin: 0; font: 600 1rem/1.2 var(--font-heading); }
* + h3 { margin-top: 1rem; }

.middle {
  flex: 1;
  min-height: 0;
  margin: 0 -1rem;
  padding: 1rem 1rem 0.5rem;
  overflow-y: auto;
  overscroll-behavior: contain;
}

.rows { padding-inline: 0; }
.rows > li { padding-block: 0.5rem; }
.rows button { flex: none; min-height: 2.75rem; }

footer {
  display: flex;
  flex-wrap: wrap;
  align-items: center;
  gap: 0.5rem 1rem;
  margin: 0 -1rem;
  padding: 0.75rem 1rem 0;
  border-top: 1px solid var(--border);
}

.totals { display: grid; flex: 100 1 16rem; margin: 0; font-size: 0.875rem; }
.totals b { font-weight: 600; font-size: 0.9375rem; }
.totals span { color: var(--muted-foreground); }
footer .alert { order: -1; width: 100%; margin: 0; }
footer button { flex: 1 0 auto; min-height: 2.75rem; }

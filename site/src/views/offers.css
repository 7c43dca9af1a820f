.offers {
  display: grid;
  grid-template-columns: minmax(0, 1fr);
  gap: 0.3rem;
  margin-inline-start: 2.4rem;
}

.offers > small { color: var(--muted-foreground); }

.offer {
  display: flex;
  align-items: center;
  justify-content: space-between;
  gap: 0.5rem;
  padding: 0.4rem 0.6rem;
  border: 1px dashed var(--expiring);
  border-radius: 0.5rem;
  font-size: 0.8125rem;
  text-align: start;
  white-space: normal;
  overflow-wrap: anywhere;
}

.offer:hover { background: var(--destructive-soft); }
.offer :global(svg) { flex: none; }

.messages {
  display: grid;
  grid-template-columns: minmax(0, 1fr);
  gap: 0.75rem;
  margin: 0;
  padding: 0;
  list-style: none;
}

.tools {
  display: flex;
  flex-wrap: wrap;
  align-items: center;
  justify-content: space-between;
  gap: 0.5rem 1rem;
  margin-bottom: 0.75rem;
}

.tools p { margin: 0; }

.pricing {
  display: flex;
  align-items: center;
  gap: 0.5rem;
  font-size: 0.875rem;
  color: var(--muted-foreground);
}

#messages > header { flex-wrap: wrap; gap: 0.5rem; }
#messages > header h2 { flex: 1 0 auto; }

@media (max-width: 28rem) {
  #messages > header h2 { width: 100%; }
  #messages > header > :global(button) { flex: 1; }
}

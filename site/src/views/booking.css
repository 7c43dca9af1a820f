.booking { display: flex; align-items: center; justify-content: space-between; gap: 0.75rem; }

.booking select {
  width: auto;
  min-height: 2rem;
  height: 2rem;
  padding-block: 0;
  font-size: 0.875rem;
}

.overview {
  color: #f3f7fa;
  background:
    radial-gradient(50rem 18rem at 85% 115%, rgb(34 166 179 / 0.3), transparent),
    linear-gradient(#0a2133, #0f3a52);
}

.inner {
  display: grid;
  grid-template-columns: minmax(0, 1fr);
  gap: 1.25rem 3rem;
  max-width: 76rem;
  margin-inline: auto;
  padding: 1.5rem clamp(1rem, 3vw, 2rem) 1.75rem;
}

@media (min-width: 54rem) {
  .inner { grid-template-columns: minmax(0, 2fr) minmax(0, 3fr); }
}

.date { margin: 0; color: #a9c9dc; }

h1 {
  margin: 0.1rem 0 1.1rem;
  font-size: clamp(2rem, 4vw, 2.75rem);
  line-height: 1.1;
  overflow-wrap: anywhere;
}

dl { display: grid; grid-template-columns: 1fr 1fr; gap: 0.9rem 1rem; margin: 0; }

dt {
  display: flex;
  align-items: center;
  gap: 0.4rem;
  font-size: 0.8125rem;
  font-weight: 400;
  color: #c9dce8;
}

dd { margin: 0; }
.key { flex: none; width: 0.7rem; height: 0.7rem; border-radius: 0.2rem; }
.amount { font: 600 1.4rem/1.3 var(--font-heading); }
.note { font-size: 0.8125rem; color: #a9c9dc; }

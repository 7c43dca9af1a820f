.waterline { display: flex; flex-direction: column; margin: 0; }
figcaption { margin: 0; font-size: 0.8125rem; color: #a9c9dc; text-align: end; }

ol {
  display: flex;
  flex: 1;
  gap: clamp(2px, 0.4vw, 5px);
  min-height: 11.5rem;
  margin: 0;
  padding: 0;
  list-style: none;
}

li {
  display: flex;
  flex: 1;
  flex-direction: column;
  align-items: center;
  min-width: 0;
  margin: 0;
  font-size: 0.75rem;
  line-height: 1.25;
  color: #a9c9dc;
}

li.today { color: white; font-weight: 700; }

/* The padding leaves room for the ship on top of a full column. */
.tank {
  display: flex;
  flex: 1;
  flex-direction: column;
  justify-content: end;
  align-items: center;
  width: 100%;
  margin-bottom: 0.3rem;
  padding-top: 1.5rem;
  border-bottom: 1px solid rgb(255 255 255 / 0.3);
}

.water {
  display: flex;
  flex: none;
  flex-direction: column;
  width: 100%;
  overflow: hidden;
  border-radius: 0.3rem 0.3rem 0 0;
  transition: height 0.4s;
}

.water > span { transition: flex-grow 0.4s; }
li:hover .water { filter: brightness(1.12); }

.float { flex: none; color: white; }
.float :global(svg) { display: block; width: 1.5rem; height: 1.5rem; }
.today .float { animation: roll 3.5s ease-in-out 4 alternate; }
@keyframes roll { from { rotate: -6deg; } to { rotate: 6deg; } }

.call { height: 1.1rem; margin-top: 0.15rem; color: var(--calls); }
.call.short { color: var(--expiring); }
.call :global(svg) { width: 1rem; height: 1rem; }

@media (prefers-reduced-motion: reduce) {
  .today .float, .water, .water > span { animation: none; transition: none; }
}

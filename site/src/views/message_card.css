.message { display: grid; grid-template-columns: minmax(0, 1fr); gap: 0.75rem; margin: 0; }

.heading { display: flex; align-items: center; gap: 0.75rem; }
.heading h3 { font: 600 1.0625rem/1.25 var(--font-sans); }

.emblem.photo { background: var(--tint-2); color: var(--ink-2); }
.emblem.voice_note { background: var(--tint-4); color: var(--ink-4); }
.emblem.video { background: var(--tint-6); color: var(--ink-6); }
.heading .names small { display: flex; flex-wrap: wrap; align-items: center; gap: 0.1rem 0.5rem; }
.rank { font-weight: 600; }

form {
  display: grid;
  grid-template-columns: minmax(0, 1fr) auto;
  align-items: start;
  gap: 0.4rem 0.5rem;
  margin: 0;
}

/* It's level with the field, under the field's label. */
form button { margin-top: calc(1lh + 0.375rem); }
form small { grid-column: 1 / -1; }

h3 { margin: 1.25rem 0 0.25rem; font: 600 1rem/1.2 var(--font-heading); }
h3 + small { display: block; }
.blank { margin-top: 0.75rem; }
.rows { padding-inline: 0; }
.rows > li { padding-block: 0.5rem; }
.segmented { flex: none; }
.segmented button { min-height: 2.5rem; padding-inline: 0.7rem; }

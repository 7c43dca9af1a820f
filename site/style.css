@import "stet/look";

@palette { color: #0b7285; gray: cool }

/* The fonts are the device's own, since every kilobyte costs something at sea. */
:root {
  --font-heading: "Iowan Old Style", Charter, "Palatino Linotype", Georgia, serif;
  --paper: light-dark(#f6f2e9, #0b151c);
  --panel: light-dark(#fff, #13212b);

  /* Each use of data has one color, wherever it's shown. */
  --calls: #f2b134;
  --downloads: #22a6b3;
  --spare: #a9c9dc;
  --expiring: #ef7560;
}

body, .shell { background: var(--paper); }
h2 { font-family: var(--font-heading); }

.shell > main { display: block; max-width: none; padding: 0; }

.deck {
  display: grid;
  grid-template-columns: minmax(0, 1fr);
  gap: 1.5rem 2rem;
  max-width: 76rem;
  margin-inline: auto;
  padding: 1.25rem clamp(0.75rem, 3vw, 2rem) 3rem;
}

.deck section {
  display: grid;
  grid-template-columns: minmax(0, 1fr);
  align-content: start;
  gap: 0.75rem;
  scroll-margin-top: 0.5rem;
}

.deck section > header {
  display: flex;
  align-items: center;
  justify-content: space-between;
  gap: 0.75rem;
  min-height: 2.25rem;
}

.deck section > header > button { background: var(--panel); box-shadow: 0 0 0 1px var(--border); }
.deck section > header h2 { margin: 0; font-size: 1.5rem; }

.side-deck {
  display: grid;
  grid-template-columns: minmax(0, 1fr);
  align-content: start;
  gap: 2rem;
}

.notices { display: grid; grid-column: 1 / -1; gap: 0.6rem; }
.notices:not(:has(*)) { display: none; }

.notice {
  display: flex;
  flex-wrap: wrap;
  align-items: center;
  gap: 0.6rem 0.75rem;
  padding-block: 0.7rem;
}

.notice .names { flex-basis: 14rem; }
.notice b { font-weight: 600; }
.notice .emblem { background: var(--selected); color: var(--primary-text); }
.notice.short { border-color: var(--destructive); }
.notice.short .emblem { background: var(--destructive-soft); color: var(--destructive); }
.notice.expiry { border-color: var(--expiring); }
.notice.expiry b { display: block; }
.notice.expiry .emblem { background: var(--expiring); color: #0b2536; }

.panel {
  padding: 1rem;
  border: 1px solid var(--border);
  border-radius: 0.9rem;
  background: var(--panel);
  box-shadow: 0 1px 2px rgb(20 40 60 / 0.05);
}

/* A row begins with an emblem, and then its title with a line of detail under it. */
.emblem {
  display: grid;
  flex: none;
  place-items: center;
  width: 2.5rem;
  height: 2.5rem;
  border-radius: 0.7rem;
}

.emblem svg { width: 1.2rem; height: 1.2rem; }
.names { flex: 1; min-width: 0; overflow-wrap: anywhere; }
.names h3 { margin: 0; }
.names small { display: block; color: var(--muted-foreground); }
.names .problem { color: var(--destructive); font-weight: 600; }

.rows { margin: 0; padding-block: 0.25rem; list-style: none; }
.rows > li { display: flex; align-items: center; gap: 0.75rem; margin: 0; padding-block: 0.75rem; }
.rows > li + li { border-top: 1px solid var(--border); }
.rows > .over .emblem { background: var(--secondary); color: var(--muted-foreground); }
.rows b { font-weight: 600; }
.emblem.call { background: var(--warning-soft); color: var(--warning); }
.emblem.voucher { background: var(--selected); color: var(--primary-text); }

.blank {
  margin: 0;
  padding: 1.5rem;
  border: 1.5px dashed color-mix(in srgb, var(--input) 50%, transparent);
  border-radius: 0.9rem;
  color: var(--muted-foreground);
  text-align: center;
}

.meter {
  display: flex;
  height: 0.5rem;
  margin-block: 0.35rem;
  overflow: hidden;
  border-radius: 1rem;
  background: var(--accent);
}

.meter > span { transition: flex-grow 0.3s; }
.fill-calls { background: var(--calls); }
.fill-downloads { background: var(--downloads); }
.fill-spare { background: var(--spare); }

/* The stripes tell it from the other fills without relying on color. */
.fill-expiring {
  background: repeating-linear-gradient(135deg, var(--expiring) 0 5px, color-mix(in srgb, var(--expiring) 65%, transparent) 5px 8px);
}

dialog h2 { overflow-wrap: anywhere; }
dialog.confirm { padding-bottom: 0; }
dialog.confirm p { white-space: pre-line; overflow-wrap: anywhere; }

/* The focus starts on a button. If that were out of sight, the question would open at its end. */
dialog.confirm .confirm-buttons {
  position: sticky;
  bottom: 0;
  padding-block: 0.75rem;
  border-top: 1px solid var(--border);
  background: inherit;
}

/* Toasts are drawn above a dialog, and on a phone a few of them would cover a question. */
:root:has(dialog.confirm[open]) .toast { display: none; }

.form-dialog form { margin-top: 1rem; }
.form-dialog label { overflow-wrap: anywhere; }

.form-dialog .pair {
  display: grid;
  grid-template-columns: repeat(auto-fit, minmax(9rem, 1fr));
  align-items: start;
  gap: 1rem;
}

.form-dialog .remove { margin-inline-end: auto; }

dialog.planner {
  display: flex;
  flex-direction: column;
  width: 36rem;
  height: 46rem;
  padding: 0.75rem 1rem;
}

dialog.planner [role="tablist"] { flex: none; margin: 0; }

@media (max-width: 34rem), (max-height: 34rem) {
  dialog.planner {
    width: 100%;
    max-width: none;
    height: 100dvh;
    max-height: none;
    margin: 0;
    border-radius: 0;
  }
}

@media (max-width: 26rem) {
  .rows .emblem { display: none; }
}

@media (min-width: 60rem) {
  .deck { grid-template-columns: minmax(0, 3fr) minmax(0, 2fr); }
}

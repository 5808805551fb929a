@import "stet/look";

@palette { color: #1d5f8f; gray: warm }

:root {
  --font-size: 15px;
  --font-heading: "Iowan Old Style", Charter, Georgia, "Liberation Serif", serif;

  /* Blue and orange stay apart under the common kinds of color blindness. */
  --usual-pale: light-dark(#e0edf8, #1b2b3b);
  --usual-deep: light-dark(#0f4f8a, #7dbdf5);
  --new-pale: light-dark(#fdebd3, #3b2916);
  --new-deep: light-dark(#b53d00, #ffab5c);
  --usual: color-mix(in oklab, var(--usual-pale), var(--usual-deep) 60%);
  --new: color-mix(in oklab, var(--new-pale), var(--new-deep) 60%);
  --unmeasured: radial-gradient(circle, var(--input) 1.5px, transparent 2px);
  --enough: light-dark(#14704f, #62d2a4);
  --short: light-dark(#b0283c, #ff8c9a);
}

@media (forced-colors: active) {
  :root { --unmeasured: radial-gradient(circle, CanvasText 2.25px, Canvas 3px); }
}

/* The focus stays clear of the answer above and the readout below. */
html { scroll-padding-block: 7.5rem 5.5rem; }
@media (width >= 75rem) { html { scroll-padding-top: 10.25rem; } }
html, body { background: light-dark(#f6f3ee, #141312); }

.page { max-width: 92rem; margin-inline: auto; padding: 1rem 1.5rem 2.5rem; }

.masthead {
  display: flex;
  flex-wrap: wrap;
  gap: 0.5rem 1.5rem;
  align-items: center;
  justify-content: space-between;
  margin-bottom: 0.875rem;
}

.masthead h1 { margin: 0; font-size: 1.65rem; line-height: 1.2; }
.masthead .actions { --gap: 0.375rem; }
.masthead p { margin: 0; color: var(--muted-foreground); }

main { display: flex; flex-direction: column; gap: 0.875rem; }
.bench { display: grid; grid-template-columns: minmax(0, 1fr) 21rem; gap: 0.875rem; }

/* The steppers would take most of a narrow field. The arrow keys still step. */
input[type="number"] { appearance: textfield; font-variant-numeric: tabular-nums; }
input::-webkit-inner-spin-button { appearance: none; }

.panel {
  padding: 0.875rem 1.125rem;
  border: 1px solid var(--border);
  border-radius: 0.75rem;
  background: var(--card);
}

.board { display: grid; grid-template-columns: minmax(0, 1fr); gap: 0.625rem; align-content: start; }

.side { padding-top: 0.375rem; }
.side [role="tabpanel"] { padding-top: 0.75rem; }

@media (width < 62rem) {
  .bench { grid-template-columns: minmax(0, 1fr); }
}

@media (width < 44rem) {
  .page { padding-inline: 0.5rem; }
  .panel { padding-inline: 0.625rem; }
  .masthead .actions { --gap: 0.25rem; }
  .masthead .actions > button { padding-inline: 0.45rem; font-size: 0.8125rem; }
}

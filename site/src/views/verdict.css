.verdict {
  grid-area: verdict;
  display: grid;
  grid-template-columns: minmax(0, 1fr) auto;
  gap: 0.75rem 2.5rem;
  align-items: center;
}

/* The height is fixed, or a stroke that changes the answer would move the grid under the brush. */
.headline { display: flex; gap: 1.25rem; align-items: center; height: 4.75rem; }
.headline p { margin: 0; }
.headline :global(.no-estimate) { flex: none; width: 2.5rem; height: 2.5rem; color: var(--short); }

.chance {
  flex: none;
  min-width: 3.1em;
  font: 600 3.1rem/1 var(--font-heading);
  letter-spacing: -0.02em;
  color: var(--enough);
}

.chance.short { color: var(--short); }
.reading { flex: 1; display: grid; gap: 0.4rem; }
.claim { line-height: 1.3; }
.advice, dt, .detail { color: var(--muted-foreground); font-size: 0.8125rem; line-height: 1.35; }

.meter { position: relative; height: 0.5rem; border-radius: 1rem; background: var(--border); }
.filled { height: 100%; border-radius: inherit; background: var(--enough); transition: width 0.2s; }
.short .filled { background: var(--short); }
.goal { position: absolute; inset-block: -0.25rem; width: 2px; background: var(--foreground); }

.figures { display: grid; grid-template-columns: minmax(10.5rem, auto) repeat(3, minmax(9rem, auto)); gap: 0.5rem 0; margin: 0; }
.figures > div { padding-inline: 1rem 0.5rem; border-left: 1px solid var(--border); min-width: 0; }
dt, dd { margin: 0; white-space: nowrap; }
.value { font-size: 1.25rem; font-weight: 600; font-variant-numeric: tabular-nums; }

/* The answer stays in sight while she paints the bottom of a tall grid. */
@media screen and (width >= 75rem) and (height >= 40rem) {
  .verdict { position: sticky; top: 0; z-index: 2; }
}

@media (width < 75rem) {
  .verdict { grid-template-columns: minmax(0, 1fr); }
  .figures { grid-template-columns: repeat(4, 1fr); }
}

@media (width < 44rem) {
  .headline { height: 6.5rem; gap: 0.75rem; }
  .chance { font-size: 2.1rem; }
  .figures { grid-template-columns: repeat(2, 1fr); }
  .detail { white-space: normal; }
  .figures > div { padding-left: 0.6rem; }
}

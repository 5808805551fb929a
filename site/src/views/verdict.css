.verdict {
  display: grid;
  grid-template-columns: minmax(0, 1fr) auto;
  gap: 0.75rem 1.25rem;
  align-items: center;
}

/* The height is fixed, or a stroke that changes the answer would move the grid under the brush. */
.headline { display: flex; gap: 1.25rem; align-items: center; height: 4.75rem; }
.headline p { margin: 0; }
.headline :global(.no-estimate) { flex: none; width: 2.5rem; height: 2.5rem; color: var(--short); }

.chance {
  flex: none;
  min-width: 3.1em;
  font: 600 3.1rem/1 var(--font-heading);
  letter-spacing: -0.02em;
  color: var(--enough);
}

.chance.short { color: var(--short); }
.reading { flex: 1; display: grid; gap: 0.4rem; }
.claim { line-height: 1.3; }
.advice, dt, .detail { color: var(--muted-foreground); font-size: 0.8125rem; line-height: 1.35; }
.test { white-space: nowrap; }

.meter { position: relative; height: 0.5rem; border-radius: 1rem; background: var(--border); }
.filled { height: 100%; border-radius: inherit; background: var(--enough); transition: width 0.2s; }
.short .filled { background: var(--short); }
.goal { position: absolute; inset-block: -0.25rem; width: 2px; background: var(--foreground); }

.figures { display: grid; grid-template-columns: minmax(10.5rem, auto) repeat(3, minmax(9rem, auto)); gap: 0.5rem 0; margin: 0; }
.figures > div { padding-inline: 1rem 0.5rem; border-left: 1px solid var(--border); min-width: 0; }
dt, dd { margin: 0; white-space: nowrap; }
.value { font-size: 1.25rem; font-weight: 600; font-variant-numeric: tabular-nums; }

/* Room is kept for its longest wording, for the same reason as the headline's. */
.build-up {
  grid-column: 1 / -1;
  box-sizing: content-box;
  min-height: 1lh;
  margin: 0;
  padding-top: 0.5rem;
  border-top: 1px solid var(--border);
  font-size: 0.875rem;
  line-height: 1.35;
}

/* The answer stays in sight while she paints a tall grid, or scrolls down to the assumptions. */
@media screen and (height >= 36rem) {
  .verdict, .headline { position: sticky; top: 0; z-index: 2; }
}

/* Where the figures don't fit beside the answer, each gets a panel, and only the answer stays. */
@media (width < 75rem) {
  .verdict { display: contents; }

  .headline, .figures, .build-up {
    box-sizing: content-box;
    padding: 0.5rem 1.125rem;
    border: 1px solid var(--border);
    border-radius: 0.75rem;
    background: var(--card);
  }

  .figures { grid-template-columns: repeat(4, 1fr); }
  .figures > div { padding-inline: 0 0.5rem; border: 0; }
}

@media (width < 60rem) { .build-up { min-height: 2lh; } }
@media (width < 32rem) { .build-up { min-height: 3lh; } }

@media (width < 44rem) {
  .headline, .figures, .build-up { padding-inline: 0.625rem; }
  .headline { height: 5.5rem; gap: 0.625rem; font-size: 0.875rem; }
  .chance { font-size: 2rem; }
  .reading { gap: 0.3rem; }
  .advice { font-size: 0.75rem; line-height: 1.25; }
  .figures { grid-template-columns: repeat(2, 1fr); }
  .detail { font-size: 0.75rem; }
}

@media (forced-colors: active) {
  .meter { forced-color-adjust: none; background: color-mix(in oklab, CanvasText 30%, Canvas); }
  .meter .filled { background: Highlight; }
  .goal { background: CanvasText; }
}

/* The least height keeps the page from jumping under the brush when the charts come and go. */
.what-if {
  display: grid;
  grid-template-columns: repeat(2, minmax(0, 1fr));
  gap: 0.875rem;
  align-content: start;
  min-height: 43.5rem;
}

.what-if :global(svg) { max-height: 14rem; }

h2 { margin: 0 0 0.5rem; font: 600 0.9375rem var(--font-sans); letter-spacing: 0; }
.waiting { grid-column: 1 / -1; min-height: 14.5rem; text-align: center; display: grid; place-items: center; margin: 0; color: var(--muted-foreground); }
[aria-busy="true"] :global(svg), [aria-busy="true"] .powers { opacity: 0.45; transition: opacity 0.2s 0.2s; }

.powers { display: grid; grid-template-columns: repeat(6, 1fr); gap: 0; margin: 0.5rem 0 0; text-align: center; line-height: 1.2; }
.powers > div { padding-block: 0.2rem; border-radius: 0.375rem; }
.powers > [aria-current="true"] { background: var(--muted); font-weight: 700; }
dt { color: var(--muted-foreground); font-size: 0.75rem; white-space: nowrap; }
.power { margin: 0; font-size: 0.875rem; font-variant-numeric: tabular-nums; }

@media (width < 62rem) { .powers { grid-template-columns: repeat(4, 1fr); } }
@media (width < 44rem) { .what-if { grid-template-columns: minmax(0, 1fr); } }

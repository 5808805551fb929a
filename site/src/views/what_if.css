/* The least height keeps the page from jumping under the brush when the charts come and go. */
.what-if {
  display: grid;
  grid-template-columns: repeat(2, minmax(0, 1fr));
  gap: 0.875rem;
  align-content: start;
  min-height: 36.5rem;
}

.what-if :global(svg) { max-height: 14rem; }

h2 { margin: 0 0 0.5rem; font: 600 0.9375rem var(--font-sans); letter-spacing: 0; }
.waiting { grid-column: 1 / -1; min-height: 14.5rem; text-align: center; display: grid; place-items: center; margin: 0; color: var(--muted-foreground); }
[aria-busy="true"] :global(svg) { opacity: 0.45; transition: opacity 0.2s 0.2s; }

@media (width < 44rem) { .what-if { grid-template-columns: minmax(0, 1fr); } }

/* The least height keeps the page from jumping under the brush when the charts come and go. */
.what-if {
  grid-area: what-if;
  display: grid;
  grid-template-columns: repeat(auto-fit, minmax(17rem, 1fr));
  gap: 0.875rem;
  min-height: 14.5rem;
}

h2 { margin: 0 0 0.5rem; font: 600 0.9375rem var(--font-sans); letter-spacing: 0; }
.waiting { display: grid; place-items: center; margin: 0; color: var(--muted-foreground); }
[aria-busy="true"] :global(svg) { opacity: 0.45; transition: opacity 0.2s 0.2s; }

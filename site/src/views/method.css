dialog.method { width: min(42rem, 100vw - 1.5rem); max-width: none; }
p { margin: 0.5rem 0; }
h3 { margin: 1.1rem 0 0; font: 600 1rem var(--font-sans); letter-spacing: 0; }

.formula {
  padding: 0.6rem;
  border-radius: 0.5rem;
  background: var(--muted);
  font: italic 1.05rem var(--font-heading);
  text-align: center;
}

dialog.layouts { width: min(52rem, 100vw - 1.5rem); max-width: none; }

.choices { display: grid; grid-template-columns: repeat(auto-fill, minmax(13.5rem, 1fr)); gap: 0.75rem; }

.choice {
  --thumbnail-height: 6.5rem;

  display: grid;
  grid-template: auto auto 1fr auto / minmax(0, 1fr);
  gap: 0.2rem;
  align-items: start;
  padding: 0.75rem;
  border: 1px solid var(--border);
  border-radius: 0.6rem;
  text-align: start;
  white-space: normal;
}

.choice:hover { border-color: var(--foreground); }
.choice strong { margin-top: 0.3rem; }
small { color: var(--muted-foreground); line-height: 1.3; }
.result { font-size: 0.875rem; }

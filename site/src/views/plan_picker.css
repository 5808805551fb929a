dialog.earlier { width: min(40rem, 100vw - 1.5rem); max-width: none; }

ol { display: grid; grid-template-columns: minmax(0, 1fr); gap: 0.5rem; padding: 0; list-style: none; }
li { margin: 0; }

.entry {
  --thumbnail-height: 4rem;

  display: grid;
  grid-template-columns: min(7rem, 25%) minmax(0, 1fr);
  gap: 0.875rem;
  align-items: center;
  width: 100%;
  padding: 0.625rem 0.75rem;
  border: 1px solid var(--border);
  border-radius: 0.6rem;
  text-align: start;
  white-space: normal;
}

.entry:hover { border-color: var(--foreground); }
.about { display: grid; grid-template-columns: minmax(0, 1fr); gap: 0.1rem; }
.names { overflow: hidden; color: var(--muted-foreground); text-overflow: ellipsis; white-space: nowrap; }
.result { font-size: 0.875rem; }

.dimensions { display: flex; flex-wrap: wrap; gap: 0.4rem 0; align-items: center; }
.stepper { display: flex; align-items: center; }
.stepper + label { margin-left: 0.35rem; }
label { font-size: 0.8125rem; font-weight: 400; color: var(--muted-foreground); }
.stepper :global(input) { width: 2.2rem; min-height: 1.9rem; padding: 0; text-align: center; }

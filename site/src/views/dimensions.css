.dimensions { display: flex; flex-wrap: wrap; gap: 0.4rem 0.15rem; align-items: center; }
.stepper { display: flex; align-items: center; }
.stepper + label { margin-left: 0.5rem; }
label { font-size: 0.8125rem; font-weight: 400; color: var(--muted-foreground); }
input { width: 2.4rem; min-height: 1.9rem; padding: 0; text-align: center; }

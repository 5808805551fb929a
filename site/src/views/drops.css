.drops { display: grid; gap: 0.5rem; max-width: 28rem; margin-inline: auto; outline: none; }
.drops[aria-busy="true"] { opacity: 0.45; transition: opacity 0.2s 0.2s; }
p { margin: 0; }

/* Four lines are kept for it, so that the slider below stays where it is. */
.advice { min-height: 4lh; line-height: 1.4; }
.caution, label, dt, .link { font-size: 0.8125rem; font-weight: 400; }
.caution, label, dt { color: var(--muted-foreground); }

.amount { display: grid; grid-template: 1.25rem auto / 1fr auto; align-items: center; }
.amount .link { min-height: 0; }
.slider { grid-area: 2 / 1 / 3 / 3; width: 100%; }

.outcome { display: grid; grid-template-columns: 1fr auto; gap: 0.05rem 1rem; align-items: baseline; margin: 0; }
dd { margin: 0; text-align: right; font-variant-numeric: tabular-nums; }
.short { color: var(--short); }

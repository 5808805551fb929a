b { color: var(--enough); }
b.short { color: var(--short); }

svg { width: 100%; height: var(--thumbnail-height); }

[data-care="usual"] { fill: var(--usual); }
[data-care="new"] { fill: var(--new); }
.unmeasured { opacity: 0.14; }

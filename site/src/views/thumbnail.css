svg { width: 100%; height: var(--thumbnail-height); }

[data-care="usual"] { fill: var(--usual); }
[data-care="new"] { fill: var(--new); }
[data-care="unmeasured"] { fill: var(--muted); }

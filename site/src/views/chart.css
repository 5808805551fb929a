svg { display: block; width: 100%; height: auto; overflow: visible; }
text { font-size: 11px; fill: var(--muted-foreground); }
.goal { font-weight: 600; fill: var(--foreground); }
.rule { stroke: var(--border); }
.target { stroke: var(--foreground); stroke-dasharray: 4 3; }
.curve { fill: none; stroke: var(--usual-deep); stroke-width: 2.25; stroke-linejoin: round; }
.current { color: var(--enough); }
.current.short { color: var(--short); }
.current line { stroke: currentColor; }
.current circle { fill: currentColor; stroke: var(--card); stroke-width: 1.5; }
.point { fill: var(--usual-deep); }

.scroller { overflow-x: auto; padding-bottom: 0.25rem; }

.sheet {
  --cell-height: 2.125rem;
  --cell-least: 1.125rem;
  --name-width: 7rem;
  min-width: min-content;
}

.line {
  display: grid;
  grid-template-columns:
    var(--name-width) 3.75rem
    minmax(calc(var(--months) * var(--cell-least)), calc(var(--months) * 6rem))
    3.5rem;
  column-gap: 0.375rem;
  align-items: center;
}

.headings {
  align-items: end;
  padding-bottom: 0.3rem;
  font-size: 0.75rem;
  line-height: 1.15;
  color: var(--muted-foreground);
}

.count { text-align: right; font-variant-numeric: tabular-nums; }
.clinic .total { color: var(--muted-foreground); font-size: 0.8125rem; }

.months { display: grid; grid-template-columns: repeat(var(--months), minmax(0, 1fr)); }
.month { margin-inline: 1px; padding-bottom: 0.15rem; text-align: center; border-bottom: 2px solid transparent; }
.month.compared { color: var(--foreground); font-weight: 600; border-color: var(--foreground); }

.legend {
  display: flex;
  flex-wrap: wrap;
  gap: 0.25rem 1.75rem;
  font-size: 0.8125rem;
  color: var(--muted-foreground);
}

.legend p { display: flex; gap: 0.5rem; align-items: center; margin: 0; }
.legend .month { width: 1.1rem; padding: 0; line-height: 1.1; }
.ramps { display: grid; gap: 1px; width: 5.5rem; flex: none; }
.ramps span { height: 0.45rem; border-radius: 2px; }
.ramps .usual { background: linear-gradient(in oklab to right, var(--usual-pale), var(--usual-deep)); }
.ramps .new { background: linear-gradient(in oklab to right, var(--new-pale), var(--new-deep)); }

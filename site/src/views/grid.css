.scroller { overflow-x: auto; padding-bottom: 0.25rem; }

.sheet {
  --cell-height: 2.125rem;
  --cell-least: 0.96rem;
  --handle-width: 1.25rem;
  --name-width: 6.75rem;
  --size-width: 3.4rem;
  --total-width: 3.25rem;
  min-width: min-content;
}

/* The rows touch, since the brush counts on every row being one cell high. */
.sheet :global(.clinics) { gap: 0; }

.sheet :global(.sortable-row) {
  gap: 0;
  height: var(--cell-height);
  min-height: 0;
  margin: 0;
  padding: 0;
  border: 0;
}

.sheet :global(.sortable-handle) {
  flex: none;
  box-sizing: border-box;
  width: var(--handle-width);
  min-width: 0;
  height: 32px;
  margin: 0;
  padding: 7px calc(var(--handle-width) - 12px) 7px 0;
  opacity: 0.6;
}

.line {
  flex: 1;
  display: grid;
  grid-template-columns:
    var(--name-width) var(--size-width)
    minmax(calc(var(--months) * var(--cell-least)), calc(var(--months) * 6rem))
    var(--total-width) 1.5rem;
  column-gap: 0.25rem;
  align-items: center;
}

.headings {
  align-items: end;
  padding: 0 0 0.3rem var(--handle-width);
  font-size: 0.75rem;
  line-height: 1.15;
  color: var(--muted-foreground);
}

.count { text-align: right; font-variant-numeric: tabular-nums; }
.clinic .total { color: var(--muted-foreground); font-size: 0.8125rem; }

.headings > span { padding-inline: 0.3rem; }
.headings > .count { margin-left: -0.5rem; }
.clinic .total { padding-right: 0.3rem; }

.clinic input {
  width: 100%;
  min-height: 0;
  height: calc(var(--cell-height) - 6px);
  padding: 0 0.3rem;
  font-size: 0.875rem;
  text-overflow: ellipsis;
}

.clinic input:not(:hover, :focus) { border-color: var(--border); }
.clinic .name:not(:hover, :focus) { border-color: transparent; background: none; box-shadow: none; }
.remove { width: 1.5rem; min-width: 0; height: 1.5rem; min-height: 0; padding: 0; color: var(--muted-foreground); }

@media (hover: hover) {
  .clinic:not(:hover, :focus-within) .remove { opacity: 0.3; }
}

.months { display: grid; grid-template-columns: repeat(var(--months), minmax(0, 1fr)); }
.month { margin-inline: 1px; font-size: 0.6875rem; letter-spacing: -0.03em; padding-bottom: 0.15rem; text-align: center; border-bottom: 2px solid transparent; }
.month.compared { color: var(--foreground); font-weight: 600; border-color: var(--foreground); }

.legend {
  display: flex;
  flex-wrap: wrap;
  gap: 0.25rem 1.75rem;
  font-size: 0.8125rem;
  color: var(--muted-foreground);
}

.legend p { display: flex; gap: 0.5rem; align-items: center; margin: 0; }
.legend .month { width: 1.1rem; padding: 0; line-height: 1.1; }
.ramps { display: grid; gap: 1px; width: 5.5rem; flex: none; }
.ramps span { height: 0.45rem; border-radius: 2px; }
.ramps .usual { background: linear-gradient(in oklab to right, var(--usual-pale), var(--usual-deep)); }
.ramps .new { background: linear-gradient(in oklab to right, var(--new-pale), var(--new-deep)); }

@media (width < 44rem) {
  .sheet { --cell-least: 0.9rem; --name-width: 4.25rem; --size-width: 2.9rem; --total-width: 0rem; }
  .total { visibility: hidden; overflow: hidden; white-space: nowrap; }
  .headings > .count { margin-left: -1rem; }
  .clinic input { font-size: 0.8125rem; }
}

@media (forced-colors: active) {
  .month:not(.compared) { border-color: Canvas; }
  .ramps { forced-color-adjust: none; outline: 1px solid CanvasText; }
}

.cells { display: grid; grid-template-columns: repeat(var(--months), minmax(0, 1fr)); }

/* Cells touch, and a clear border draws the gap between them, so every point is in some cell. */
.cell {
  container-type: inline-size;
  position: relative;
  display: grid;
  place-items: center;
  min-width: 0;
  min-height: 0;
  height: var(--cell-height);
  padding: 0;
  border: 1px solid transparent;
  border-radius: 5px;
  background: color-mix(in oklab, var(--pale), var(--deep) calc(var(--depth) * 100%)) padding-box;
  color: light-dark(#10151c, #fff);
  font-size: 0.75rem;
  font-variant-numeric: tabular-nums;
  transition: background-color 0.15s;
  cursor: crosshair;
  user-select: none;
  print-color-adjust: exact;

  /* A finger that starts sideways paints, and one that starts up or down scrolls. */
  touch-action: pan-y pinch-zoom;
}

.cell:focus-visible { z-index: 1; outline: 2px solid var(--foreground); outline-offset: -1px; }

@media (hover: hover) {
  .cell:hover { border-color: var(--foreground); }
}

.cell.deep { color: light-dark(#fff, #000); --corner: var(--pale); }
.usual { --pale: var(--usual-pale); --deep: var(--usual-deep); }
.new { --pale: var(--new-pale); --deep: var(--new-deep); }

/* An unmeasured cell has a dot in place of its number, and only a trace of its care's hue. */
.cell.unmeasured, .sample.unmeasured {
  background:
    radial-gradient(circle, color-mix(in oklab, var(--pale), var(--deep) 70%) 1.5px, transparent 2px),
    color-mix(in oklab, var(--pale) 25%, transparent) padding-box;
}

/* New care has a folded corner too, for those who can't tell the hues apart. */
.new::before {
  content: "";
  position: absolute;
  inset: 0 auto auto 0;
  width: 7px;
  height: 7px;
  border-top-left-radius: 4px;
  background: linear-gradient(135deg, var(--corner, var(--deep)) 50%, transparent 50%);
  opacity: 0.65;
}

.progress {
  position: absolute;
  inset: auto 2px 2px;
  height: 3px;
  border-radius: 2px;
  background: linear-gradient(to right, currentColor calc(var(--fraction) * 100%), color-mix(in oklab, currentColor 25%, transparent) 0);
}

/* A cell that's suggested for dropping fades and is crossed out, so what's left stands clear. */
.cell.marked {
  --stroke: transparent calc(50% - 0.8px), var(--deep) 50%, transparent calc(50% + 0.8px);
  background:
    linear-gradient(45deg, var(--stroke)) center / 0.6rem 0.6rem no-repeat,
    linear-gradient(-45deg, var(--stroke)) center / 0.6rem 0.6rem no-repeat,
    color-mix(in oklab, var(--pale) 30%, transparent) padding-box;
}

.cell.marked .progress, .unmeasured .progress { color: var(--deep); }
.cell.marked span, .cell.marked::before { opacity: 0; }

@container (width < 1.3rem) {
  .cell span { opacity: 0; }
}

.sample {
  position: relative;
  flex: none;
  width: 1.5rem;
  height: 1.1rem;
  border-radius: 4px;
  background: var(--pale);
  box-shadow: inset 0 0 0 1px var(--border);
  print-color-adjust: exact;
}

/* A contrast theme would take away every background. A measured cell keeps its hue and shade, the
   rest is drawn in the theme's own colors, and each mark is bolder. */
@media (forced-colors: active) {
  .cell, .sample {
    forced-color-adjust: none;
    box-shadow: inset 0 0 0 1px color-mix(in oklab, CanvasText 60%, Canvas);
  }

  .cell:focus-visible { outline: 3px solid Highlight; }
  .sample { color: light-dark(#10151c, #fff); }
  .cell span { padding-inline: 1px; border-radius: 2px; background: Canvas; color: CanvasText; line-height: 1.1; }
  .progress { height: 4px; }

  .cell.new::before, .sample.new::before {
    width: 10px;
    height: 10px;
    opacity: 1;
    --corner: currentColor;
  }

  .cell.unmeasured, .cell.marked, .sample.unmeasured {
    --pale: Canvas;
    --deep: CanvasText;
    color: CanvasText;
    box-shadow: inset 0 0 0 1px color-mix(in oklab, CanvasText 25%, Canvas);
  }

  .cell.unmeasured, .sample.unmeasured { background: var(--unmeasured) padding-box; }
}

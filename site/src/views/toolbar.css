.toolbar { display: flex; flex-wrap: wrap; gap: 0.5rem 0.875rem; align-items: center; }
.history { display: flex; margin-left: auto; }
.segmented button { padding-inline: 0.55rem; font-size: 0.875rem; }

.segmented [aria-pressed="true"] { box-shadow: 0 0 0 1.5px var(--foreground); }

.swatch {
  flex: none;
  width: 1rem;
  height: 1rem;
  border-radius: 3px;
}

.swatch[data-brush="usual"] { background: var(--usual); }
.swatch[data-brush="new"] { background: var(--new); }
.swatch[data-brush="unmeasured"] { background: var(--unmeasured); border: 1px dashed var(--input); }
.swatch[data-brush="rollout"] { background: linear-gradient(45deg, var(--usual) 50%, var(--new) 50%); }

@media (width < 44rem) {
  .toolbar { column-gap: 0; }
  .segmented { display: grid; grid-template-columns: repeat(4, auto); width: 100%; }
  .segmented button { flex-direction: column; gap: 0.15rem; height: auto; padding: 0.35rem 0.25rem; font-size: 0.8125rem; }
}

@media (forced-colors: active) {
  .swatch { forced-color-adjust: none; --input: CanvasText; outline: 1px solid Canvas; }
}

.assumptions {
  display: grid;
  grid-template-columns: repeat(auto-fit, minmax(17rem, 1fr));
  gap: 0.9rem 2rem;
  align-items: start;
}

fieldset { display: grid; gap: 0.55rem; min-width: 0; margin: 0; padding: 0; border: 0; }
legend { margin-bottom: 0.45rem; padding: 0; font-weight: 600; }
label { font-size: 0.8125rem; font-weight: 400; gap: 0.2rem; color: var(--muted-foreground); }
label strong { font-size: 0.9375rem; font-weight: 600; color: var(--foreground); }
.assumptions :global(input), select { width: 100%; min-width: 0; color: var(--foreground); font-size: 0.9375rem; }

.segmented, .pair { display: grid; grid-template-columns: 1fr 1fr; }
.segmented { width: 100%; }
.distribution { grid-template-columns: 2fr 1fr; }
.pair { gap: 0.75rem; }

.dial { display: grid; grid-template-columns: minmax(0, 1fr) 4.75rem; gap: 0 0.75rem; align-items: center; }
.dial :global([type="number"]) { grid-area: 1 / 2 / 3; }
.dial .alone { grid-row: 1 / 3; }

/* A press enters what's typed here, which moves the thumb away, so it has to land on the track. */
.dial:has(:global([type="number"]:focus)) .slider::-webkit-slider-thumb { pointer-events: none; }

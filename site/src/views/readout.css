.readout {
  min-height: calc(1lh + 0.625rem);
  margin: 0;
  padding-top: 0.625rem;
  border-top: 1px solid var(--border);
  font-size: 0.8125rem;
}

/* Room is kept for the longest line, so that what's below doesn't move as the pointer does. */
@media (width < 84rem) { .readout { min-height: calc(2lh + 0.75rem); } }
@media (width < 33rem) { .readout { min-height: calc(3lh + 0.75rem); } }

/* It stays in sight under a tall grid, whose cells may be too narrow to show their numbers. */
@media screen and (height >= 36rem) {
  .readout {
    position: sticky;
    bottom: 0.5rem;
    z-index: 1;
    background: var(--card);
    box-shadow: 0 0.5rem var(--card);
  }
}

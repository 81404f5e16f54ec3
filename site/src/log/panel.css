/* It has the room between the gauges and the tools, west of the inlet. */
.log {
  position: relative;
  grid-area: 2 / 1;
  align-self: start;
  display: grid;
  grid-template-columns: minmax(0, 1fr);
  grid-auto-rows: max-content;
  gap: 0.4rem;
  width: min(27rem, 100% - 1.2rem);
  max-height: calc(100% - 0.6rem);
  margin: 0.3rem 0.6rem;
  padding: 0 0.7rem 0.6rem;
  overflow-y: auto;
  scroll-padding-block: 3rem;
  font-size: 0.85rem;
  font-variant-numeric: tabular-nums;
  color: #d9e8f6;
  background: #040b19;
  outline: none;
  scrollbar-width: thin;
}

.heading {
  position: sticky;
  top: 0;
  z-index: 5;
  display: flex;
  align-items: center;
  justify-content: space-between;
  margin-inline: -0.7rem;
  padding: 0.25rem 0.25rem 0 0.7rem;
  background: inherit;
}

h2 { margin: 0; font-size: 1em; font-weight: 600; }
.countdown { margin: 0; color: #8eeaff; }

/* The chart and the legend share these. A past night keeps its color as it moves down the list. */
.log :global(.tonight) { --line: #8eeaff; }
.log :global(.past-0) { --line: #a99bf0; }
.log :global(.past-1) { --line: #d9a850; }
.log :global(.past-2) { --line: #d9759c; }
.log :global(.untouched) { --line: #91a7bf; }

/* In a tall window the inlet is at the bottom. */
@media (orientation: portrait) {
  .log { max-height: 75%; }
}

/* In a low window it closes up, so that the table's first line shows below three past nights. */
@media (width >= 704px) and (540px <= height < 648px) {
  .log { gap: 0.1rem; max-height: 100%; margin-block: 0; padding-bottom: 0.2rem; line-height: 1.25; }
  .log :global(button) { height: 25px; min-height: 0; }
}

/* A small window has no room to spare, so there it covers the gauges too. */
@media (width < 704px), (height < 540px) {
  .log { grid-row: 1 / 3; max-height: calc(100% - 0.6rem); }
}

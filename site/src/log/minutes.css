.minutes { max-height: 11rem; scrollbar-width: thin; }
.minutes :global(:is(th, td)) { height: auto; padding: 0.2rem 0.35rem; font-size: 0.8rem; background: #040b19; }

/* The columns' own widths only say how narrow the table can get. */
.minutes :global(:is(col, th)) { width: 25% !important; }

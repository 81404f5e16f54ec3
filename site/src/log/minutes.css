.minutes { max-height: 11rem; scrollbar-width: thin; }
.minutes :global(:is(th, td)) { height: auto; padding: 0.2rem 0.35rem; font-size: 0.8rem; background: #040b19; }

/* The columns' own widths only say how narrow the table can get. */
.minutes :global(:is(col, th)) { width: 25% !important; }

/* Until there's a row, the table has one plain line, in place of its usual icon and heading. */
.minutes :global(.table-message) { display: block; padding: 0.2rem 0.35rem; text-align: start; }
.minutes :global(.table-message > svg) { display: none; }
.minutes :global(.table-message > *) { margin: 0; font: inherit; font-size: 0.8rem; color: #91a7bf; }

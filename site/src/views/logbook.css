dialog.logbook { width: min(54rem, 92vw); }

/* The table's rows are drawn by extra/data_table, in the look's colors unless they're told ours. */
dialog.logbook :global(:is(tr, th, td)) { --row-background: var(--night); background: var(--night); }

header { display: flex; align-items: center; justify-content: space-between; }
h2 { margin: 0; outline: none; }
p.note { margin: 0.8em 0; }
small { display: block; color: #ffd9a8; }

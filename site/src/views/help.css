h2 { outline: none; }
ul { padding-left: 1.2em; }
li + li { margin-top: 0.3em; }

.gold { color: var(--gold); }
.blue { color: var(--blue); }
.scarlet { color: var(--scarlet); }

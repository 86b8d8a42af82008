/* It starts at the map's corner, so that a press on a button is measured as one on the map is. */
.spots { position: absolute; top: 0; left: 0; }

.spot { position: absolute; min-width: 0; min-height: 0; padding: 0; background: none; touch-action: none; }

.stall { display: grid; place-items: end center; container-type: inline-size; border-radius: 12%; cursor: default; }
.stall.stocked { cursor: grab; }
.carrying .stall { cursor: grabbing; outline: 2px dashed #fff1dc70; }
.stall.stocked:hover, .carrying .stall:hover { background: #fff1dc20; }

/* A sign is measured by its stall, which is 100cqw wide. */
.sign {
  box-sizing: border-box;
  width: max-content;
  margin-bottom: 5cqw;
  padding: 0.1em 0.6em;
  overflow: clip;
  border-radius: 0.75em;
  background: #1c1628d8;
  color: #fff1dcc0;
  font: max(9.5cqw, 7px) / 1.3 var(--font-heading);
  text-align: center;
  white-space: normal;
  overflow-wrap: normal;

  /* A stall is 16 of the map's units wide and the gates are 19 apart, which is 118.75cqw. A little
     less than that leaves a gap between two signs. */
  max-width: 114cqw;

  /* A sign stands on its stall's lower edge, so a second line would push the name up over the cakes.
     This lowers it by however much taller it is than one line, which is 1.5em with its padding. */
  translate: 0 calc(100% - 1.5em);
}

/* On a phone the letters stop shrinking with the stall, so the margins give way. */
@container (width < 40px) { .sign { padding-inline: 0.2em; } }

.stocked .sign { background: var(--cream); color: var(--night); }

/* This space parts the name from the count, and is where the line breaks if both don't fit. */
.name::after { content: " "; word-spacing: 0.15em; }
.sign b { font-variant-numeric: tabular-nums; }

/* The buttons at a fork's corners, for hedges or for decoys. */
.round { display: grid; grid-template: 100% / 100%; place-items: center; border-radius: 50%; color: var(--cream); cursor: pointer; }

.round :global(svg) {
  box-sizing: border-box;
  width: 60%;
  height: 60%;
  max-width: none;
  padding: 12%;
  border-radius: 50%;
  background: #1c1628a0;
  outline: 1.5px dashed #fff1dcb0;
  transition: scale 0.15s, opacity 0.15s;
}

.round[aria-pressed="true"] :global(svg) { opacity: 0.6; outline-style: solid; }
.round:is(:hover, :focus-visible) :global(svg) { scale: 1.25; opacity: 1; }

.signpost { border-radius: 0.6em; cursor: pointer; }
.signpost:is(:hover, [aria-pressed="true"]) { background: none; box-shadow: 0 0 0 1.5px #fff1dc90; }

/* With no room above a signpost, its tooltip would go below, over the fork's own buttons, so it's
   hidden while those are out. A signpost has aria-describedby while its tooltip shows, and Page draws
   that tooltip as a .floating-panel elsewhere in <main>. */
:global(main):has(.corners-out .signpost[aria-describedby]) :global(.floating-panel:not([data-side="top"])) {
  visibility: hidden;
}

.spot { position: absolute; min-width: 0; min-height: 0; padding: 0; background: none; touch-action: none; }

.stall { display: grid; place-items: end center; container-type: inline-size; border-radius: 12%; cursor: default; }
.stall.stocked { cursor: grab; }
.carrying .stall { cursor: grabbing; outline: 2px dashed #fff1dc70; }
.stall.stocked:hover, .carrying .stall:hover { background: #fff1dc20; }

.sign {
  margin-bottom: 5cqw;
  padding: 0.1em 0.6em;
  border-radius: 1em;
  background: #1c1628d8;
  color: #fff1dcc0;
  font: max(9.5cqw, 7px) / 1.3 var(--font-heading);
  white-space: nowrap;
}

.stocked .sign { background: var(--cream); color: var(--night); }
.sign b { margin-left: 0.4em; font-variant-numeric: tabular-nums; }

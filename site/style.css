@import "stet/look";
@palette { color: #e0709c }

:root {
  --gold: #ffc233;
  --blue: #4da9ff;
  --scarlet: #ff6070;
  --cream: #fff1dc;
  --night: #1c1628;
  --font-heading: "Iowan Old Style", "Palatino Linotype", Palatino, Georgia, serif;
}

body { margin: 0; }
main { min-height: 100dvh; background: var(--night); color: var(--cream); }

.map { position: fixed; inset: 0; overflow: clip; touch-action: none; user-select: none; }
.map canvas { display: block; width: 100%; height: 100%; outline-offset: -3px; }
.map [role="alert"] { position: absolute; inset: 40% 1rem auto; text-align: center; }

/* A press on a tooltip is meant for what's under it. */
.floating-panel:has([role="tooltip"]) { pointer-events: none; }

/* The panels sit in the woods on either side of the high street, and shrink with the map. */
.panel {
  position: fixed;
  bottom: 0.8em;
  display: grid;
  gap: 0.55em;
  box-sizing: border-box;
  width: 29em;
  padding: 0.8em 1em;
  border: 1px solid #fff1dc24;
  border-radius: 1em;
  background: #1c1628e0;
  box-shadow: 0 0.3em 1.5em #0008;
  font-size: clamp(11px, min(1vw, 1.6vh), 20px);
  line-height: 1.35;
}

.panel p { margin: 0; }
.panel button { min-height: 2.3em; padding: 0 0.7em; font-size: 1em; }
.panel button[aria-pressed="true"] { border-color: var(--cream); background: var(--cream); color: var(--night); }

.toasts { --toasts-inset: auto auto 1rem 50%; translate: -50%; }

dialog.notice { width: min(36rem, 92vw); background: var(--night); color: var(--cream); font-size: 15px; }
dialog.notice h2 { font: italic 600 1.6em / 1.2 var(--font-heading); }

/* A small window has no room for panels over the map, so they go below it, or else beside it. */
@media (max-width: 959px), (max-height: 599px) {
  .map { position: sticky; z-index: 1; height: min(84vw, 60vh); }
  .panel { position: static; width: auto; border-width: 0 0 1px; border-radius: 0; box-shadow: none; font-size: 13px; }
  .panel button { min-height: 2.8em; }

  @media (orientation: landscape) {
    .map { position: fixed; right: 340px; height: auto; }
    .panel { width: 340px; margin-left: auto; font-size: 12px; }
  }
}

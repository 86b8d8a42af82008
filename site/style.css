@import "stet/look";
@palette { color: #e0709c }

:root {
  --gold: #ffc233;
  --blue: #4da9ff;
  --cream: #fff1dc;
  --night: #1c1628;
  --font-heading: "Iowan Old Style", "Palatino Linotype", Palatino, Georgia, serif;
}

body { margin: 0; background: var(--night); color: var(--cream); }

.map { position: fixed; inset: 0; overflow: hidden; touch-action: none; user-select: none; }
.map canvas { display: block; width: 100%; height: 100%; }
.map [role="alert"] { position: absolute; inset: 40% 1rem auto; text-align: center; }

.pause { position: fixed; right: 1rem; bottom: 1rem; }

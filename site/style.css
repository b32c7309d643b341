@import "stet/look";

@palette { color: #b0452f; gray: warm }

:root {
  --font-heading: "Iowan Old Style", "Palatino Linotype", Palatino, Georgia, "Liberation Serif", serif;
  --font-sans: "Avenir Next", "Segoe UI", Helvetica, Arial, sans-serif;
  --font-size: 15px;
  --radius: 10px;
  --night: #262a48;
  --flame: #ffcb5c;
  --plan-bar-height: 3.75rem;
}

/* The game is played on paper by candlelight, so it stays light whatever the device prefers. */
:root:has(.light) {
  --background: #f8f1e3;
  --foreground: #33262a;
  --muted-foreground: #68584f;
  --secondary: #efe3cb;
  --muted: #f1e8d5;
  --accent: #eadcc0;
  --card: #fffcf5;
  --popover: #fffcf5;
  --border: #e3d6bd;
  --input: #857663;
}

/* Whatever is scrolled to has to clear the year's candles, which stick to the top. */
html { scroll-padding-top: 8rem }
html:has(.reminder) { scroll-padding-top: 10.5rem }

/* On a narrow screen it has to clear a plan's price too, which sticks to the foot. */
@media (max-width: 860px) {
  html:has(.plan-bar) { scroll-padding-bottom: var(--plan-bar-height) }
}

h1, h2, h3 { font-family: var(--font-heading); font-weight: 600; letter-spacing: -0.01em }

/* A sheet of paper on the desk. */
.note {
  display: grid;
  gap: 0.65rem;
  padding: 1rem 1.15rem;
  border-radius: 14px;
  background: var(--card);
  box-shadow: 0 0 0 1px var(--border), 0 8px 18px -14px #3b241288;
  animation: settle 0.3s;
}

.note :where(h2, h3, p) { margin: 0 }
.note h2 { font-size: 1.45rem; line-height: 1.15 }
.note h3 { font: 600 0.93rem var(--font-sans); letter-spacing: 0 }
.note footer { display: flex; flex-wrap: wrap; gap: 0.5rem }
.hint { font-size: 0.87rem; line-height: 1.35; color: var(--muted-foreground) }

/* A list whose rows each have some faces, a line of text, and a smaller line under that. */
.rows {
  display: grid;
  gap: 0.1rem;
  margin: 0 -0.4rem;
  padding: 0;
  list-style: none;
  --cameo: 1.9rem;
}

.rows > li { display: flex; align-items: center; margin: 0 }

.entry {
  display: flex;
  flex: 1;
  justify-content: start;
  align-items: center;
  gap: 0.6rem;
  min-width: 0;
  padding: 0.3rem 0.4rem;
  border-radius: 8px;
  font-size: 0.93rem;
  line-height: 1.25;
  text-align: start;
  white-space: normal;
}

.entry small {
  display: block;
  font-weight: 400;
  font-size: 0.82rem;
  color: var(--muted-foreground);
}

button.entry:hover, button.entry[aria-pressed="true"] { background: var(--secondary) }

@keyframes settle { from { opacity: 0; translate: 0 6px } }

@media (prefers-reduced-motion: reduce) {
  *, ::before, ::after { animation: none !important; transition: none !important }
}

.welcome {
  display: grid;
  grid-template-columns: minmax(0, 29rem) minmax(0, 1fr);
  gap: 2rem 3rem;
  align-items: center;
  align-content: center;
  max-width: 76rem;
  min-height: 100dvh;
  margin: auto;
  padding: 2rem;
}

h1 { font-size: clamp(3rem, 7vw, 4.8rem); line-height: 1; font-style: italic }
.lead { margin: 1.25rem 0 2rem; font: 1.3rem/1.45 var(--font-heading) }
form { display: grid; gap: 0.9rem; justify-items: start }
form .primary { margin-top: 0.5rem; padding: 0.8rem 1.6rem; font-size: 1.1rem }
input { width: 16rem }

.choices { display: flex; flex-wrap: wrap; align-items: center; gap: 0.4rem }
.choices span { width: 2.4rem; font-weight: 500 }

.swatch {
  width: 2.1rem;
  height: 2.1rem;
  min-height: 0;
  padding: 0;
  border: 3px solid var(--background);
  border-radius: 50%;
}

.choices [aria-pressed="true"] { box-shadow: 0 0 0 2px var(--primary) }

.faces { display: grid; grid-template-columns: 2fr 3.3fr; gap: 1.25rem; align-items: center }
figure { margin: 0 }

figcaption {
  margin-top: 0.9rem;
  text-align: center;
  font: italic 1.3rem var(--font-heading);
  color: var(--foreground);
}

figcaption small {
  display: block;
  min-height: 3.2em;
  font: 0.85rem/1.6 var(--font-sans);
  color: var(--muted-foreground);
}

@media (max-width: 860px) {
  .welcome { grid-template-columns: minmax(0, 1fr); max-width: 34rem; padding: 1.25rem; gap: 1rem }
  .faces { order: -1 }
  .lead { margin: 0.75rem 0 1.25rem; font-size: 1.1rem }
}

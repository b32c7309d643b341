.portrait {
  display: grid;
  grid-template-columns: minmax(0, 1fr) minmax(0, 1fr);
  gap: 1.5rem 2.5rem;
  align-items: start;
  max-width: 80rem;
  margin: auto;
  padding: 0 1.25rem 2rem;
}

.shelf { max-width: 80rem; margin: auto; padding: 0 1.25rem 3rem }

.wall {
  position: sticky;
  top: 0.75rem;
  display: grid;
  justify-items: center;
  gap: 0.7rem;
  padding: 1.6rem 1.25rem 1.25rem;
  border-radius: 14px;
  background: radial-gradient(ellipse at 50% 25%, #58507f, var(--night) 75%);
  color: #f6ecd6;
}

.wall > :global(.frame) { width: min(100%, 50dvh); min-width: 13rem; animation: unveil 2s }
@keyframes unveil { from { opacity: 0; filter: brightness(0.3) } }

.plaque {
  margin: 0.3rem 0 0;
  padding: 0.3rem 1.6rem;
  border-radius: 4px;
  outline: none;
  background: linear-gradient(140deg, #ecd08c, #c99c4c 60%, #e6c57c);
  font-size: 1.4rem;
  font-style: italic;
  color: #3d2a10;
  overflow-wrap: anywhere;
}

.caption { min-height: 2.6em; margin: 0; text-align: center; font: 1.1rem/1.3 var(--font-heading) }
.wall .row { justify-content: center; gap: 0.5rem 1.5rem }
.wall label { color: inherit }
.wall select { width: auto; background-color: var(--card); color: var(--foreground) }
.wall button { background: var(--flame); color: var(--night); font-weight: 600 }

.epitaph { margin: 0.5rem 0 0; font: italic 1.9rem/1.2 var(--font-heading) }

.tally {
  display: flex;
  flex-wrap: wrap;
  justify-content: space-between;
  gap: 0.5rem 1.5rem;
  margin: 1.1rem 0 0.75rem;
  padding: 0.75rem 0;
  border-block: 1px solid var(--border);
}

.tally div { display: flex; flex-direction: column-reverse }
.tally dt { font-size: 0.85rem; font-weight: 400; color: var(--muted-foreground) }
.tally dd { margin: 0; font: 600 1.9rem/1.1 var(--font-heading) }

.rows { --cameo: 2.3rem }
.rows > li { display: grid; border-radius: 10px }
.entry { font-size: 1.02rem }
.open { background: var(--card); box-shadow: 0 0 0 1px var(--border) }
.memories { display: grid; gap: 0.6rem; padding: 0.2rem 1rem 0.9rem 2.6rem }
.memories p { margin: 0 }
.memory { font: 1.08rem/1.3 var(--font-heading) }
.memory i { display: block; font-weight: 600; font-size: 1.15rem }
.memory small { display: block; font: 0.8rem/1.5 var(--font-sans); color: var(--muted-foreground) }

@media (max-width: 800px) {
  .portrait { grid-template-columns: minmax(0, 1fr); padding-inline: 0.75rem }
  .shelf { padding-inline: 0.75rem }
  .wall { position: static }
  .epitaph { font-size: 1.5rem }
}

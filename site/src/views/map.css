.map { position: relative; container-type: inline-size }
.ground { display: block; width: 100%; border-radius: 14px; box-shadow: 0 0 0 1px var(--border) }
.neighborhoods { stroke: #fbf6e4; stroke-width: 84; stroke-linecap: round; opacity: 0.75 }

.town {
  position: absolute;
  margin: 0;
  translate: -50% 0.3cqw;
  text-align: center;
  line-height: 1.1;
  white-space: nowrap;
}

.town b { display: block; font: 600 2.25cqw/1.1 var(--font-heading) }
.town small { display: block; font-size: 1.75cqw; color: #5d5046 }
.home small { color: var(--primary); font-weight: 700 }

.token {
  --cameo: 8.4cqw;
  position: absolute;
  display: grid;
  justify-items: center;
  width: auto;
  padding: 0;
  background: none;
  translate: -50% -5.4cqw;
  cursor: pointer;
  transition: left 1s, top 1s;
}

.face {
  position: relative;
  padding: 0.7cqw;
  border-radius: 50%;
  background: #fff;
  box-shadow: 0 2px 5px #3b241244;
  transition: scale 0.15s, box-shadow 0.15s;
}

.token:hover .face { scale: 1.07 }

.fondness {
  position: absolute;
  inset: 0;
  width: 100%;
  height: 100%;
  rotate: -90deg;
  fill: none;
  stroke: #d9534f;
  stroke-width: 3;
}

.fondness circle { transition: stroke-dasharray 0.8s }

.name {
  position: relative;
  display: flex;
  align-items: center;
  gap: 0.35em;
  margin-top: -0.9cqw;
  padding: 0.05em 0.5em;
  border-radius: 1em;
  background: var(--card);
  box-shadow: 0 1px 3px #3b241244;
  font-size: 1.95cqw;
  font-weight: 600;
  line-height: 1.35;
}

.name small { display: flex; align-items: center; font-size: 1em; font-weight: 400; color: inherit }
.name :global(svg) { width: 0.85em; height: 0.85em }
.spent { background: #ddd6c8; color: #6b6259 }
[aria-pressed="true"] .face { box-shadow: 0 0 0 0.55cqw var(--flame), 0 0 2.5cqw 0.8cqw #ffb72ecc }
[aria-pressed="true"] .name { background: var(--night); color: #fff }

.burden {
  position: absolute;
  top: -4%;
  display: grid;
  place-items: center;
  width: 34%;
  height: 34%;
  border-radius: 50%;
  background: var(--night);
  color: #fff;
}

.burden :global(svg) { width: 68%; height: 68% }
.children { left: -8% }
.work { right: -8% }

.tie {
  display: grid;
  place-items: center;
  width: 1.15rem;
  height: 1.15rem;
  border-radius: 50%;
  color: #fff;
}

.tie :global(svg) { width: 70%; height: 70% }

.face .tie {
  position: absolute;
  top: 42%;
  right: -17%;
  width: 36%;
  height: 36%;
  box-shadow: 0 0 0 1.5px #fff;
}

.tie-adores { background: #d6408f }
.tie-avoids { background: #c26a00 }
.tie-unmet { background: #2f7f9a }

.legend {
  display: flex;
  flex-wrap: wrap;
  justify-content: center;
  gap: 0.1rem 1.1rem;
  margin: 0.5rem 0 0;
  padding: 0;
  font-size: 0.8rem;
  color: var(--muted-foreground);
}

.legend li { display: flex; align-items: center; gap: 0.3rem; margin: 0 }

.ring {
  width: 0.85rem;
  height: 0.85rem;
  border: 2.5px solid #d9534f;
  border-left-color: #fff;
  border-radius: 50%;
}

/* A phone has no room for the map, so there the friends are listed under their towns. */
@media (max-width: 600px) {
  .map {
    display: flex;
    flex-wrap: wrap;
    gap: 0.4rem 0.5rem;
    padding: 0.25rem 0.75rem 0.75rem;
    border-radius: 14px;
    background: #e6e8c8;
  }

  .ground, .deserted:not(.home) { display: none }
  .town, .token { position: static; translate: none }
  .town { width: 100%; margin-top: 0.4rem; text-align: start }
  .town b, .town small { display: inline; font-size: 0.95rem }
  .token { --cameo: 3.3rem; min-width: 4.9rem }
  .face { padding: 4px }
  .name { font-size: 0.8rem }
}

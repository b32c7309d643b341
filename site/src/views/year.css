.year {
  grid-area: year;
  position: sticky;
  top: 0.4rem;
  z-index: 2;
  display: grid;
  grid-template-columns: auto minmax(0, 1fr) auto;
  align-items: center;
  gap: 0.4rem 1.75rem;
  padding: 0.6rem 1.4rem;
  border-radius: 14px;
  background: linear-gradient(var(--night), #3a3560);
  box-shadow: 0 6px 16px -8px #1d1b3899;
  color: #f6ecd6;
}

.age { margin: 0; font-size: 2.7rem; line-height: 1; color: inherit; white-space: nowrap }
.age small { font-size: 1.1rem; font-weight: 400; font-style: italic; color: inherit }
.evenings { justify-self: center; width: 100%; max-width: 52rem }
.evenings svg { display: block; width: 100%; overflow: visible }
.evenings p { margin: 0.2rem 0 0; text-align: center; font-size: 0.87rem; color: #d6cfe4 }
.evenings b { color: var(--flame) }
.pencilled { color: #9fdbe0 }

.wax { fill: #f6ecd6; transition: scale 0.7s, fill 0.3s }

.flame {
  fill: var(--flame);
  transform-origin: 0 -21px;
  animation: flicker 1.9s infinite alternate ease-in-out;
  transition: opacity 0.5s;
}

.candle-spent .wax { scale: 1 0.25; fill: #6f6a92 }
.candle-spent .flame { opacity: 0 }
.candle-planned .wax { fill: #f0805a }
.candle-pencilled .wax { fill: #7cc3ca }
@keyframes flicker { from { transform: skewX(-5deg) scaleY(0.92) } to { transform: skewX(4deg) } }

.turn { display: flex; gap: 0.5rem }
.turn button { background: #ffffff1f; color: inherit; white-space: nowrap }
.turn button:hover { background: #ffffff33 }
.turn .next { background: var(--flame); color: var(--night); font-weight: 600 }
.turn .next:hover { background: #ffda8a }

.reminder {
  grid-column: 1 / -1;
  margin: -0.3rem 0 0;
  text-align: end;
  font-size: 0.87rem;
  line-height: 1.25;
  color: #ffc2ad;
}

@media (max-width: 800px) {
  .year { grid-template-columns: auto 1fr; padding: 0.5rem 0.8rem; column-gap: 0.5rem }
  .age { font-size: 2rem }
  .evenings { grid-column: 1 / -1; order: 1 }
  .turn { justify-self: end }
}

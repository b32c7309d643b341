header {
  display: flex;
  align-items: center;
  justify-content: space-between;
  gap: 0.25rem 1.5rem;
  max-width: 94rem;
  margin: auto;
  padding: 0.6rem 1.25rem;
}

.title { margin: 0; font: italic 600 1.6rem/1.2 var(--font-heading); white-space: nowrap }
.buttons { display: flex; white-space: nowrap }
.lifeline { flex: 0 1 40rem; min-width: 0; overflow: visible; fill: #cbbb9d }
.lifeline text { font-size: 12px; fill: var(--muted-foreground) }
.lived { fill: #cf7a5a }
.lived:hover, .now { fill: var(--night) }

@media (max-width: 800px) {
  header { flex-wrap: wrap; column-gap: 0.5rem; padding-inline: 0.75rem }
  .lifeline { order: 1; flex-basis: 100% }
}

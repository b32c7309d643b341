.joke { min-width: 12rem; white-space: normal; line-height: 1.25 }
i { font: italic 600 1.1rem var(--font-heading) }
small { display: block; font-weight: 400 }

.diary {
  display: grid;
  grid-template-columns: auto minmax(0, 1fr);
  gap: 0.5rem 1rem;
  align-items: baseline;
  margin: 0;
}

dt { font: 600 1.3rem var(--font-heading); color: var(--primary) }
dd, p { margin: 0 }

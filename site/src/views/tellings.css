.tellings { padding-top: 0.6rem; border-top: 1px solid var(--border) }

h3, li {
  display: flex;
  justify-content: space-between;
  align-items: baseline;
  gap: 1rem;
  margin: 0;
}

h3 span { color: var(--primary) }
b { font-size: 0.93rem; font-weight: 600 }
ul { margin: 0.2rem 0 0; padding: 0 }
i { font: italic 1.08rem/1.35 var(--font-heading) }

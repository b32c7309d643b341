.books { --background: var(--card); grid-template-columns: minmax(0, 1fr); padding-top: 0.5rem }

.guests { display: grid; gap: 0.35rem; margin: 0; padding: 0 }
.guests li { display: flex; align-items: center; gap: 0.6rem; margin: 0; line-height: 1.25 }
.declines { color: #8f3421 }
.declines :global(svg) { opacity: 0.5 }
.obstacle { padding: 0.5rem 0.75rem; border-radius: 8px; background: #f9e4d8; color: #7d2c1a }

.clash {
  display: flex;
  align-items: center;
  gap: 0.6rem;
  padding: 0.5rem 0.75rem;
  border-radius: 8px;
  background: #fdefc8;
  box-shadow: 0 0 0 1px #e5b04a;
  font-weight: 600;
  line-height: 1.3;
}

.terms {
  display: grid;
  grid-template-columns: auto 1fr;
  gap: 0.15rem 1rem;
  margin: 0;
  padding-top: 0.6rem;
  border-top: 1px solid var(--border);
}

.terms dt, .terms dd { margin: 0; padding: 0; border: 0; font-size: 0.93rem }
.terms dt { color: var(--muted-foreground); font-weight: 400 }
.terms dd { text-align: end }

.help { width: min(38rem, calc(100vw - 1.5rem)); max-width: none }
.help h2 { font-size: 1.7rem; outline: none }
.help h3 { margin: 0.8rem 0 0; font-size: 1.15rem }
.help p { margin: 0.2rem 0 0; line-height: 1.4 }
.help footer { margin-top: 1rem }

ol {
  display: grid;
  gap: 0.4rem;
  margin: 0;
  padding-left: 1.2rem;
  font-size: 0.93rem;
  line-height: 1.35;
}

.help { width: min(38rem, calc(100vw - 1.5rem)); max-width: none }
h2 { font-size: 1.7rem; outline: none }
h3 { margin: 0.8rem 0 0; font-size: 1.15rem }
p { margin: 0.2rem 0 0; line-height: 1.4 }
footer { margin-top: 1rem }

.decision {
  outline: none;
  background: #fdefc8;
  box-shadow: 0 0 0 2px #e5b04a, 0 8px 24px -10px #b87a1099;
}

p { font: 1.12rem/1.35 var(--font-heading) }
button { flex: 1; background: var(--night); color: #fff }
button:hover { background: #444a7a }

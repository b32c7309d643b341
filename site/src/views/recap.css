.momentous { background: #f3ead8; font-weight: 600 }
.momentous small { font-weight: 400 }

.joke::before, .wrinkle::before {
  flex: none;
  width: 1.9rem;
  text-align: center;
  font: 1.6rem/1 var(--font-heading);
  color: var(--primary);
}

.joke::before { content: "❝" / "" }
.wrinkle::before { content: "≈" / "" }
.joke i { font: italic 600 1.08rem var(--font-heading) }

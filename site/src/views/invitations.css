.invitations { grid-area: post; display: grid; gap: 0.9rem; outline: none }

.invitation {
  background: #fff6ee;
  box-shadow: 0 0 0 2px var(--primary), 0 8px 24px -12px #b0452f99;
}

.quiet { background: #f3f3f1; box-shadow: 0 0 0 2px var(--night) }
.heading { display: flex; align-items: center; gap: 0.75rem; --cameo: 3.2rem }
.who, .what, .reply { display: grid; gap: 0.5rem; align-content: start; --cameo: 1.8rem }
.if-missed { font-size: 0.93rem; line-height: 1.3 }
button { justify-self: start; background: var(--night); color: #fff; font-weight: 600 }
button:enabled:hover { background: #444a7a }

/* Where the desk is beside the map, an invitation lies across both. */
@media (min-width: 861px) {
  .invitation {
    grid-template: "heading who what" auto "reply who what" 1fr / 1fr 1fr 1fr;
    column-gap: 2.5rem;
  }

  .heading { grid-area: heading }
  .who { grid-area: who }
  .what { grid-area: what }
  .what > :global(:first-child) { padding-top: 0; border-top: 0 }
  .reply { grid-area: reply }
}

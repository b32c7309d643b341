.planner { outline: none }
.segmented { display: flex; width: 100% }
.segmented button { flex: 1 }

.plan-bar { display: none }

/* This is the width at which play.css puts the desk below the map. */
@media (max-width: 860px) {
  .plan-bar {
    position: fixed;
    inset: auto 0 0;
    z-index: 2;
    display: flex;
    align-items: center;
    justify-content: space-between;
    height: var(--plan-bar-height);
    padding-inline: 1.5rem;
    background: var(--night);
    box-shadow: 0 -6px 16px -8px #1d1b3899;
    color: var(--flame);
  }

  .plan-bar button { background: #f6ecd6; color: var(--night); font-weight: 600 }
}

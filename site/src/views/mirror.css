.tally { margin: 0.8rem 0 0.3rem; text-align: center }
.tally h2 { margin: 0; font-size: 1.7rem }
/* There's room for two lines, so that the list doesn't jump when a crease is named. */
.tally p { min-height: 2.7em; margin: 0.1rem 0 0 }
.rows { max-height: 26rem; overflow-y: auto; padding: 3px }

@media (max-width: 1100px) {
  .mirror {
    display: grid;
    grid-template-columns: minmax(0, min(36%, 13rem)) minmax(0, 1fr);
    gap: 0 1.25rem;
    align-items: start;
  }

  .mirror > :global(.frame) { grid-row: span 2 }
  .tally { margin-top: 0; text-align: start }

  .rows {
    max-height: 11.5rem;
    grid-template-columns: repeat(auto-fill, minmax(min(14rem, 100%), 1fr));
  }
}

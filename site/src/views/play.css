.play {
  display: grid;
  grid-template:
    "year year year" auto
    var(--post,)
    "you world desk" auto
    "you habits desk" 1fr
    "books books books" auto / clamp(15.5rem, 19.5vw, 20rem) minmax(0, 1fr) 23rem;
  gap: 0.9rem 1.25rem;
  align-items: start;
  max-width: 94rem;
  margin: auto;
  padding: 0 1.25rem 3rem;
}

/* Open invitations get a row of their own, under the year's candles. */
.has-post { --post: "post post post" auto }

.you { grid-area: you }
.world { grid-area: world }
.desk { grid-area: desk; display: grid; gap: 0.9rem; outline: none }
.habits { grid-area: habits }
.shelf { grid-area: books }

@media (max-width: 1100px) {
  .play {
    grid-template:
      "year year" auto
      var(--post,)
      "world desk" auto
      "habits desk" 1fr
      "you you" auto
      "books books" auto / minmax(0, 1fr) 20rem;
  }

  .has-post { --post: "post post" auto }
}

@media (max-width: 860px) {
  .play {
    grid-template: "year" var(--post,) "world" "desk" "habits" "you" "books" / minmax(0, 1fr);
    padding-inline: 0.75rem;
  }

  .has-post { --post: "post" }

  /* A browser would hold the mirror still as the desk changes height, and so move the friends. */
  .you { overflow-anchor: none }

  .play:has(:global(.plan-bar)) { padding-bottom: calc(var(--plan-bar-height) + 1rem) }
}

/* The zoom buttons sit in this space, where they can't cover a section. */
.enlargeable { padding-bottom: 3rem }

/* On a phone, the kinds of trouble go under a title, and leave it the whole width. */
@media (max-width: 40rem) {
  .to-restage li { flex-wrap: wrap; gap: 0.3rem 0.75rem }
  .to-restage .chips { flex-basis: 100%; padding-inline-start: 2.65rem }
}

.to-restage a { white-space: normal; overflow-wrap: anywhere }

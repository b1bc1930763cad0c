.seasons { display: flex; justify-content: end; gap: 4px }

/* On a phone these keep their words, on a line of their own. */
@media (width < 760px) {
  .seasons { flex-basis: 100%; order: 1 }
}

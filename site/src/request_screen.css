.request { display: grid; gap: 1.25rem; align-items: start }

@media (width >= 60rem) {
  .request { grid-template-columns: minmax(0, 27rem) minmax(0, 1fr) }
}

.request { display: grid; gap: 1.25rem; align-items: start }
.pair { --column-width: 12rem; --gap: 1rem }

@media (width >= 60rem) {
  .request { grid-template-columns: minmax(0, 27rem) minmax(0, 1fr) }
}

.pair { --column-width: 12rem; --gap: 1rem }

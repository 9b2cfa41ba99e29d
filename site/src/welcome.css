.welcome {
  display: grid;
  gap: 2.5rem 4rem;
  align-content: center;
  align-items: center;
  max-width: 68rem;
  min-height: 100dvh;
  margin-inline: auto;
  padding: 2rem 1.25rem;
}

@media (width >= 56rem) {
  .welcome { grid-template-columns: 1fr 24rem }
  .welcome figure { grid-column: 1 / -1 }
}

.welcome h1 { font-size: clamp(2rem, 5vw, 3rem); line-height: 1.1 }
.eyebrow { color: var(--primary-text); font-weight: 600; letter-spacing: 0.06em; text-transform: uppercase; font-size: 0.8rem }
.lead { color: var(--muted-foreground); font-size: 1.1rem; line-height: 1.55 }
.welcome figure { margin: 0; text-align: center }
.welcome figcaption { color: var(--muted-foreground) }

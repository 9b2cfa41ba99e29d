.seats { --fill: var(--primary); display: inline-flex; flex-wrap: wrap; gap: 0.25rem; padding-block: 0.25rem }
.seats.at-limit { --fill: var(--limit) }
.seats.over { --fill: var(--over) }
.rule .seats { --fill: var(--primary); flex: none }

.seat {
  position: relative;
  width: 0.9rem;
  height: 0.9rem;
  border: 1.5px solid color-mix(in oklab, var(--muted-foreground) 55%, transparent);
  border-radius: 50%;
  print-color-adjust: exact;
}

.seat.taken { border-color: var(--fill); background: var(--fill) }
.seat.tips { margin-inline-start: 0.4rem }

.seat.tips::before {
  content: "";
  position: absolute;
  inset-block: -0.35rem;
  inset-inline-start: -0.47rem;
  border-inline-start: 2px solid var(--over);
}

.rule {
  display: flex;
  flex-wrap: wrap;
  align-items: center;
  gap: 0.5rem 1.25rem;
  padding: 0.85rem 1.1rem;
  border-radius: var(--radius);
  background: color-mix(in oklab, var(--primary) 8%, var(--background));
}

.rule p { flex: 1 1 20rem; max-width: none }

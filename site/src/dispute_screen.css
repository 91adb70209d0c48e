.heading { display: grid; gap: 0.75rem }
.stances { display: grid; grid-template-columns: 1fr 1fr; gap: 0.75rem }

.stance {
  display: flex;
  gap: 0.75rem;
  align-items: start;
  padding: 0.85rem 1rem;
  border-top: 3px solid var(--voice);
  border-radius: 0 0 var(--radius) var(--radius);
  background: var(--voice-tint);
}

.conversation { display: grid; grid-template-columns: minmax(0, 1fr); gap: 1.25rem }
.body { display: grid; grid-template-columns: minmax(0, 1fr); gap: 2.5rem; align-items: start }
aside { --gap: 0.6rem; display: grid; gap: 2rem }

@media screen and (min-width: 58rem) {
  .body { grid-template-columns: minmax(0, 1fr) 18rem }
}

/* In a short window, the end of a sticky column would be out of reach. */
@media (min-width: 58rem) and (min-height: 44rem) {
  aside { position: sticky; top: calc(var(--look-bars) + 1rem) }
}

@media print {
  aside { display: none }
}

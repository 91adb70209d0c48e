.heading { display: grid; gap: 0.75rem }
.stances { display: grid; grid-template-columns: 1fr 1fr; gap: 0.75rem }

.stance {
  display: flex;
  gap: 0.75rem;
  align-items: start;
  padding: 0.85rem 1rem;
  border-top: 3px solid var(--voice);
  border-radius: 0 0 var(--radius) var(--radius);
  background: var(--voice-tint);
}

.conversation { display: grid; grid-template-columns: minmax(0, 1fr); gap: 1.25rem }

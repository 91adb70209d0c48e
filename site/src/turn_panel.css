.turn {
  display: grid;
  gap: 0.85rem;
  padding: 1.25rem;
  border: 1px dashed var(--input);
  border-radius: calc(var(--radius) * 1.5);
  color: var(--muted-foreground);
  outline: none;
  scroll-margin-top: 6rem;
}

.turn.mine { border: 2px solid var(--primary); background: var(--card); color: inherit }
button { justify-self: start }
h2 { display: flex; gap: 0.5rem; align-items: center }

@media print {
  .turn.mine { display: none }
}

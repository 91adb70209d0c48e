.summaries { display: grid; gap: 1rem; padding: 0; list-style: none }

.summaries li {
  display: grid;
  gap: 0.5rem;
  width: 90%;
  padding: 1.1rem 1.35rem;
  border-radius: 1.25rem;
  background: var(--voice-tint);
  break-inside: avoid;
}

/* The sides face each other, as in a conversation. */
.summaries .opener { border-end-start-radius: 0.2rem }
.summaries .opponent { justify-self: end; border-end-end-radius: 0.2rem }

h2 { color: var(--muted-foreground); font-size: 0.875rem; font-weight: 400 }
.words { font-size: 1.2rem }

#agreement { border: 2px solid var(--primary) }
h2 { display: flex; gap: 0.5rem; align-items: center }

.draft { border: 1px dashed var(--voice) }
.signatures, .fate, summary { font-size: 0.875rem }
.signatures { font-weight: 600 }
summary { color: var(--muted-foreground); font-weight: 400 }

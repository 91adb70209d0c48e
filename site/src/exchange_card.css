.exchange { display: grid; grid-template-columns: minmax(0, 1fr); gap: 1rem }
.point, .accepted, .steps li { display: grid; gap: 0.3rem }
.point, .steps li { padding-inline-start: 1rem; border-inline-start: 3px solid var(--voice) }
.point .words { font-size: 1.2rem }
.accepted { padding: 0.85rem 1.2rem; border-radius: var(--radius); background: var(--voice-tint) }

.steps { display: grid; gap: 1rem; padding-inline-start: 1.2rem; list-style: none }
.steps li { border-inline-start-width: 2px }
details > .steps { margin-top: 0.75rem }

.byline, .returns, summary { color: var(--muted-foreground); font-size: 0.875rem; font-weight: 400 }

.returns { display: flex; gap: 0.3rem; align-items: center }
.returns i { width: 0.7rem; height: 0.7rem; border: 1.5px solid var(--voice); border-radius: 50% }
.returns i:last-of-type { margin-inline-end: 0.25rem }
.returns .used { background: var(--voice) }

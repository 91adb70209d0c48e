.fix { justify-self: start }

.fixed summary { color: var(--muted-foreground); font-size: 0.875rem; font-weight: 400 }
.fixed ol { display: grid; gap: 0.5rem; margin-top: 0.5rem }
.fixed li { font-size: 1rem }

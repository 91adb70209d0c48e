.terms { display: grid; gap: 0.75rem }
h3 { margin: 0; color: var(--muted-foreground); font: 600 0.875rem var(--font-sans) }
ul { margin: 0.25rem 0 0; padding-inline: 1.25rem }

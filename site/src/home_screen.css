.toolbar { display: grid; gap: 0.75rem 1.5rem; align-items: end }

@media (min-width: 44rem) {
  .toolbar { grid-template-columns: 1fr 18rem }
}

#my-turns { display: grid; gap: 0.5rem; padding: 0 0 1rem; list-style: none }
#my-turns h3 { margin: 0; color: inherit; font: 600 1.15rem var(--font-heading) }

#my-turns a {
  display: flex;
  flex-wrap: wrap;
  gap: 0.25rem 1.5rem;
  align-items: center;
  justify-content: space-between;
  padding: 0.9rem 1.25rem;
  border-radius: var(--radius);
  background: var(--primary);
  color: var(--primary-foreground);
  text-decoration: none;
}

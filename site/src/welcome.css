.welcome {
  display: grid;
  gap: 4rem 3rem;
  align-content: center;
  align-items: center;
  max-width: 68rem;
  min-height: 100dvh;
  margin-inline: auto;
  padding: 2rem 1.25rem;
}

@media (min-width: 52rem) {
  .welcome { grid-template-columns: 1fr 24rem }
}

.pitch { display: grid; align-content: center; gap: 1.25rem; font-size: 1.125rem }
.pitch h1 { font-size: clamp(2rem, 5vw, 3.1rem); line-height: 1.12 }
.name { display: flex; gap: 0.5rem; align-items: center; color: var(--primary-text); font-weight: 600 }

.how {
  display: grid;
  grid-column: 1 / -1;
  grid-template-columns: repeat(auto-fit, minmax(12rem, 1fr));
  gap: 1.5rem;
  padding: 0;
  list-style: none;
}

.how li { padding-top: 0.75rem; border-top: 3px solid var(--voice); color: var(--muted-foreground) }
.how strong { display: block; margin-bottom: 0.25rem; color: var(--foreground); font: 600 1.15rem var(--font-heading) }

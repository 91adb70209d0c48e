.cards {
  display: grid;
  grid-template-columns: repeat(auto-fill, minmax(min(26rem, 100%), 1fr));
  gap: 1rem;
  padding: 0;
  list-style: none;
}

.card { position: relative; display: grid; grid-template-rows: auto 1fr auto; gap: 0.9rem }
.card:hover { border-color: var(--primary) }

h3 { font: 600 1.3rem / 1.25 var(--font-heading) }
h3 a { color: inherit; text-decoration: none }

/* The link covers its whole card. */
h3 a::after { content: ""; position: absolute; inset: 0 }

.sides { display: grid; grid-template-columns: 1fr 1fr; gap: 1rem; align-content: start }
.sides p { display: grid; align-content: start; padding-inline-start: 0.7rem; border-inline-start: 3px solid var(--voice) }
.standing { display: grid; gap: 0.15rem }

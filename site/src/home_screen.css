.toolbar { display: grid; gap: 0.75rem 1.5rem; align-items: end }

@media (min-width: 44rem) {
  .toolbar { grid-template-columns: 1fr 18rem }
}

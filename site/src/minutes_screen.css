#record { max-width: 46rem }
h1 { margin-block: 0 0.75rem }
h2 { margin-block: 1.75rem 0.5rem; padding-top: 0.75rem; border-top: 1px solid var(--border) }
h3 { margin-block: 1.1rem 0.25rem }
h2, h3 { break-after: avoid }
p { margin-block: 0.25rem }

.remark { margin-top: 1.1rem; font-weight: 600 }
.line { display: list-item; margin-inline: 1.25rem }
.summary { padding-inline-start: 1rem; border-inline-start: 3px solid var(--border) }

@media print {
  .tools { display: none }
}

blockquote { padding: 0.85rem 1.1rem; border: 0; border-radius: var(--radius); background: var(--muted); color: inherit }

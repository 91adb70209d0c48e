.acceptance {
  display: flex; gap: 0.35rem; align-items: center; font-size: 0.875rem; font-weight: 600;
}
button[aria-pressed=true] { background: var(--primary); color: var(--primary-foreground) }

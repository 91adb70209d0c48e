.lines, .line { display: grid; grid-template-columns: minmax(0, 1fr); gap: 0.5rem }
.line :global(textarea.words) { min-height: 3rem }
.line select { flex: 1; width: auto; min-width: 0; max-width: 20rem }
.add { justify-self: start }

.fixed ol { display: grid; gap: 0.5rem; margin-top: 0.5rem }
.fixed li { font-size: 1rem }

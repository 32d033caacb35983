.rules { display: grid; gap: .75rem; margin: 0; padding-inline-start: 1.5rem }
.rules li::marker { color: var(--primary-text); font-weight: 700 }

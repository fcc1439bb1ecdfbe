.report { --background: var(--panel); grid-column: 1 / -1 }

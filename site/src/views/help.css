.help { width: min(52rem, 100vw - 1.5rem); max-width: none; font-size: 0.9rem }
h2 { margin: 0; font-size: 1.1rem; outline: none }
p { margin: 0; color: var(--quiet) }
strong { color: var(--foreground) }

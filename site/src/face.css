.animal { background: var(--muted) }
.animal span { font-size: 1.25rem }

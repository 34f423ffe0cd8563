.version { flex: 1; min-width: 0; gap: 0.25rem }
.version :global(.prose) { font-size: 1.1rem }

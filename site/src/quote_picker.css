.picker { width: 46rem }
.version { gap: 0.15rem; margin-block: 0.5rem; white-space: normal }
.version :global(.prose) { font-size: 1.1rem }

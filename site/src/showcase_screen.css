.version { flex: 1; min-width: 0; gap: 0.25rem }

/* Short rows are easier to move, and the preview has the rest. */
.version :global(.prose) {
  display: -webkit-box;
  -webkit-box-orient: vertical;
  -webkit-line-clamp: 4;
  overflow: hidden;
  font-size: 1.1rem;
}

.workbench { display: grid; grid-template-columns: minmax(0, 1fr); gap: 1rem; align-items: start }

@media (min-width: 56rem) {
  .workbench { grid-template-columns: minmax(0, 3fr) minmax(0, 2fr) }
  .preview { position: sticky; top: 4.5rem }

  /* A long excerpt scrolls, so that the warning and the button stay in view. */
  .preview figure { max-height: 50vh; overflow-y: auto }
}

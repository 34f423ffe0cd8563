.workbench { display: grid; grid-template-columns: minmax(0, 1fr); gap: 1rem; align-items: start }

@media (min-width: 56rem) {
  .workbench { grid-template-columns: minmax(0, 3fr) minmax(0, 2fr) }
  .preview { position: sticky; top: 4.5rem }
}

.workbench { --gap: 1.25rem; align-items: start }
.preview { position: sticky; top: 5rem }

.comparison { --gap: 1rem; align-items: stretch }
.offered { border-color: var(--primary-text) }

mark { padding: 0.1em; background: var(--highlighter); color: inherit; box-decoration-break: clone }

/* The line is thin, since these are the words that the customer most needs to read. */
del { background: none; color: var(--muted-foreground); text-decoration: line-through 1px }
del strong { padding: 0.1em; background: var(--caution-wash); color: var(--caution) }

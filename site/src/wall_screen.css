.hero { display: grid; justify-items: center; gap: 1rem; padding-block: 2rem; text-align: center }
.hero > * { margin: 0; text-wrap: balance }
.hero h1 { font-size: clamp(2.1rem, 6vw, 3.5rem); line-height: 1.1; overflow-wrap: anywhere }
.introduction { max-width: 38rem; font-size: 1.15rem; color: var(--muted-foreground) }

.wall { columns: 19rem; column-gap: 1.25rem }
.wall :global(figure) { margin-bottom: 1.25rem }

.promises h2 { margin-block: 0.75rem; font: 700 1.6rem var(--font-heading) }
.promises h3 { display: flex; align-items: center; gap: 0.5rem; margin-bottom: 0.4rem; color: var(--primary-text) }
.promises p { color: var(--muted-foreground) }

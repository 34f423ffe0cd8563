.hero { display: grid; justify-items: center; gap: 1rem; padding-block: 2rem; text-align: center }
.hero h1 { font-size: clamp(2.1rem, 6vw, 3.5rem); line-height: 1.1; overflow-wrap: anywhere }
.introduction { max-width: 38rem; font-size: 1.15rem; color: var(--muted-foreground) }

.embed { padding: 0.5rem }
.showcase { display: grid; grid-template-columns: repeat(auto-fit, minmax(min(19rem, 100%), 1fr)); gap: 1rem }
.about { max-width: none; margin: 1rem 0 0; text-align: center }

/* It has a background of its own, since the site behind it may be any color. */
.about a { display: inline-block; padding: 0.35rem 0.9rem; border-radius: 1rem; background: var(--card) }

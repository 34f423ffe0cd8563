@import "stet/look";

/* The build works out the page's colors from this one. */
@palette { color: #1f4e79; gray: warm }

:root {
  --font-size: 15px;
  --font-heading: "Iowan Old Style", Charter, Georgia, "Liberation Serif", serif;
  --background: light-dark(#faf7f0, #171512);
  --highlighter: light-dark(#fdeea6, #514416);
  --caution: light-dark(#a3320b, #ffab8a);
  --caution-wash: light-dark(#fde6dc, #45200f);
}

h1 { font-size: 1.9rem; overflow-wrap: anywhere }
main > section { border-top: 1px solid var(--border) }

.brand { font: 600 1.15rem var(--font-heading) }
.brand span { max-width: min(50vw, 20rem); overflow: hidden; text-overflow: ellipsis; white-space: nowrap }

/* The staff's links only fit a tablet without their icons. */
@media (48rem < width < 64rem) { .shell > header nav:has(a:nth-child(5)) svg { display: none } }
@media (width > 48rem) { .shell > header nav { min-width: 0; padding: 3px; overflow-x: auto } }

.eyebrow {
  font: 600 0.75rem var(--font-sans);
  letter-spacing: 0.08em;
  text-transform: uppercase;
  color: var(--muted-foreground);
}

main.reading { max-width: 48rem }
main > form.card, main > p.alert, main > p.empty { max-width: none }
.badges { --gap: 0.25rem; flex-wrap: wrap; padding-block: 0.25rem }
.bare { margin: 0; padding: 0; list-style: none }

/* A customer's words, wherever they're shown */
.prose { font: 1.25rem / 1.6 var(--font-heading); white-space: pre-line; overflow-wrap: anywhere }
textarea.prose { min-height: 12rem; white-space: pre-wrap }
blockquote.prose { margin: 0; padding: 0; border: 0; color: inherit }
.clamped { display: -webkit-box; -webkit-box-orient: vertical; -webkit-line-clamp: 3; overflow: hidden }
.snippet { -webkit-line-clamp: 2; white-space: normal; overflow-wrap: anywhere }
@media (min-width: 48rem) { .snippet { margin-block: 0.4rem } }
.version { display: grid; align-content: start; gap: 0.75rem; margin: 0 }
.version figcaption { font-size: 1rem; font-weight: 600; color: inherit; overflow-wrap: anywhere }
.version figcaption::before { content: "— "; color: var(--muted-foreground) }

.ellipsis {
  padding-inline: 0.35em;
  border-radius: 0.35em;
  background: color-mix(in srgb, var(--primary-text) 14%, transparent);
  color: var(--primary-text);
  font-weight: 700;
  print-color-adjust: exact;
}

/* A showcase lets the site that frames it show through. That needs the snippet's color scheme. */
:root:has(.embed) { color-scheme: light }
:root:has(.embed), body:has(.embed) { background: transparent }

/* Signing in */
.doorway { max-width: 28rem; padding-top: 6vh }
.sign-in { width: 100%; max-width: 24rem; margin-inline: auto }
.signed-out { visibility: hidden }
.sign-in-again { width: 26rem; border: 0; background: none; box-shadow: none }
.sign-in-again[open] { display: grid; gap: 1rem }
.sign-in-again > .row { order: -1 }
.sign-in-again::backdrop { background: var(--background) }
fieldset[name=code] { display: contents }

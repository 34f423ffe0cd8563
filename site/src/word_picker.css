.tools { --gap: 0.5rem }
.sentence { display: flex; align-items: start; gap: 0.9rem; padding-block: 0.75rem; border-top: 1px solid var(--border) }
.sentence:last-child { padding-bottom: 0 }
.sentence > input { flex: none; margin-top: 0.55rem }
.words { display: flex; flex-wrap: wrap; gap: 0.35rem 0.25rem; min-width: 0 }

.word {
  width: auto;
  max-width: 100%;
  padding: 0.15rem 0.4rem;
  border-radius: 0.3rem;
  font: 1.2rem / 1.6 var(--font-heading);
  white-space: normal;
  overflow-wrap: anywhere;
  user-select: none;
}

.word:hover { box-shadow: 0 0 0 1px var(--muted-foreground) }
.word[aria-checked=true] { background: var(--highlighter); color: var(--foreground) }
.word[aria-checked=false] { color: var(--muted-foreground); text-decoration: line-through }
.word.caution { box-shadow: inset 0 -2px var(--caution) }
.word.caution[aria-checked=false] { background: var(--caution-wash); color: var(--caution) }

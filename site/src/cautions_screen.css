.cautions li {
  display: flex;
  align-items: center;
  min-height: 2.1rem;
  margin: 0;
  border-radius: 0.4rem;
  background: var(--muted);
}

.cautions span { padding-inline: 0.65rem; font: 1.15rem var(--font-heading) }
.cautions button { margin-inline-start: -0.5rem; color: var(--muted-foreground) }

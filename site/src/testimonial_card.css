figure.card { padding: 1.5rem; break-inside: avoid }
figure::before { content: "“" / ""; height: 1.25rem; font: 700 3.5rem / 0.9 var(--font-heading); color: #d9a826 }
.seal { display: flex; align-items: center; gap: 0.4rem }

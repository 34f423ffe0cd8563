.answer > p { flex: 1 1 20rem; max-width: none; font-size: 1.05rem }
label:has(:disabled) { opacity: 0.5 }

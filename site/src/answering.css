.answer > p { flex: 1 1 20rem; max-width: none; font-size: 1.05rem }

/* Until the screen has loaded, this is dimmed along with the buttons. */
.dont-ask:has(:disabled) { opacity: 0.5 }

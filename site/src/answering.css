.answer > p { flex: 1 1 20rem; font-size: 1.05rem }

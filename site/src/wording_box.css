.wording-box { display: grid; gap: 0.6rem }
.preview { padding: 0.6rem 0.8rem; border-radius: var(--radius); background: var(--muted) }

/* Each line goes by its first letter. That's the nearest that a box comes to keeping numbers forward. */
.line-by-line { unicode-bidi: plaintext; text-align: right }

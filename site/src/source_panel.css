.source { --gap: 1.25rem }
.choices { display: flex; flex-wrap: wrap; gap: 0.4rem }
.choices span { display: inline-flex }
.choices [aria-pressed=true] { background: var(--primary); color: var(--primary-foreground) }
.choices [aria-pressed=true] span { color: inherit }

p { margin: 0 }

.source { --gap: 1.25rem }
.choices { display: flex; flex-wrap: wrap; gap: 0.4rem }
.choices span { display: inline-flex }
.choices [aria-pressed=true] { background: var(--primary); color: var(--primary-foreground) }
.choices [aria-pressed=true] span { color: inherit }

.caution {
  display: grid;
  gap: 0.6rem;
  padding: 0.8rem 1rem;
  border-radius: var(--radius);
  background: color-mix(in oklab, gold 14%, var(--card));
  --wording-size: 1.05rem;
}

p { margin: 0 }
.caution button { justify-self: start }

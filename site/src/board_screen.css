.languages { display: flex; flex-wrap: wrap; gap: 0.5rem }

.languages a {
  display: grid;
  justify-items: center;
  padding: 0.5rem 1.1rem;
  border: 1px solid var(--border);
  border-radius: var(--radius);
  background: var(--card);
  color: inherit;
  font-size: 1.1rem;
  line-height: 1.35;
  text-decoration: none;
}

.languages a:hover { border-color: var(--primary) }
.languages a[aria-current] { background: var(--primary); color: var(--primary-foreground) }
.languages small { font-size: 0.75rem; color: inherit; opacity: 0.8 }

input[type=search] { flex: 0 1 18rem }

article { --wording-size: 1.3rem }
aside { padding: 0.6rem 0.8rem; border-radius: var(--radius); background: var(--muted); --wording-size: 1rem }
aside small { color: var(--muted-foreground) }
footer { font-size: 0.875rem }
footer a { margin-inline-start: auto }

@media (width < 40rem) {
  .languages a { flex: 1 1 auto; padding: 0.35rem 0.7rem; font-size: 1rem }
  input[type=search] { flex-grow: 1 }
}

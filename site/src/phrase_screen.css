.versions { padding: 0; list-style: none }

.versions > li {
  display: grid;
  grid-template-columns: 10rem minmax(0, 1fr) 7rem;
  align-items: center;
  gap: 0.5rem 1.5rem;
  margin: 0;
  padding: 0.9rem 0.5rem;
  border-bottom: 1px solid var(--border);
  scroll-margin-top: 5rem;
}

.versions > li:target { background: var(--muted) }
.text { display: grid; justify-items: start; gap: 0.4rem }

@media (width < 48rem) {
  .versions > li { grid-template-columns: minmax(0, 1fr) }
}

.topic {
  display: inline-grid;
  flex: none;
  place-items: center;
  width: 2.25rem;
  height: 2.25rem;
  border-radius: 50%;
  font-size: 1.1rem;
  color: var(--primary-text);
  background: color-mix(in oklab, var(--primary) 12%, transparent);
}

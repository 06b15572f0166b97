.doubt {
  display: grid;
  justify-items: start;
  gap: 0.15rem;
  border-color: var(--destructive);
  --wording-size: 1rem;
}

p { margin: 0 }

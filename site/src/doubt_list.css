.doubts { display: grid; justify-items: start; gap: 0.5rem }
.doubts > button { display: inline-flex; gap: 0.3rem; font-size: 0.875rem }

.doubt {
  display: grid;
  justify-items: start;
  gap: 0.15rem;
  border-color: var(--destructive);
  --wording-size: 1rem;
}

p { margin: 0 }

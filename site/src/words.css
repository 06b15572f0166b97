.difference { display: grid; grid-template-columns: auto minmax(0, 1fr); align-items: baseline; gap: 0.3rem 0.7rem }

.difference p {
  margin: 0;
  font-size: var(--wording-size, 1.15rem);
  line-height: 1.5;
  white-space: pre-wrap;
  overflow-wrap: anywhere;
}

.difference p:not(:last-child) { padding-bottom: 0.3rem; border-bottom: 1px solid var(--border) }

.reads-as-before { margin: 0 }

/* A mark mustn't have a direction of its own, or it would reorder the words around it. */
del, ins { border-radius: 3px; color: inherit }
del { background: color-mix(in oklab, var(--destructive) 20%, transparent); text-decoration: line-through }
ins { background: color-mix(in oklab, var(--success) 22%, transparent); text-decoration: underline }
.break::before { content: "¶" }

/* When Stet stops a save for a clash, it quotes the other's words beside "Keep mine" and "Use
   theirs". It has no setting for that quote, which is cut to 160 characters and has no direction.
   So this puts a question in its place, and moves it below the notice that has the words whole. */
.watched > :global(.field-error:has(button)) { order: 1 }
.watched > :global(.field-error:has(button) > span) { display: none }

.watched > :global(.field-error:has(button))::before {
  content: "Which wording do you want?";
  display: block;
  margin-bottom: 0.3rem;
}

/* Stet leaves that question up after a change back, when "Use theirs" no longer does anything. */
.watched.changed-back > :global(.field-error > button) { display: none }
.watched.changed-back > :global(.field-error:has(button))::before { content: "It has changed again." }

.excerpt {
  max-width: 17rem;
  overflow: hidden;
  font-size: 0.875em;
  text-overflow: ellipsis;
  white-space: nowrap;
  word-spacing: 0.8em;  /* This sets the lines apart, so that two numbers don't read as one. */
}

.excerpt > :global(*) { word-spacing: normal }

.symbol { position: relative; font-size: 1.2rem }

/* The original is drawn like a line of dialogue in a game. */
.speech {
  display: grid;
  gap: 0.35rem;
  padding: 0.9rem 1.15rem 1.1rem;
  border-radius: 12px;
  outline: 1px solid var(--lantern);
  outline-offset: -5px;
  background: var(--night);
  color: #fff;
  font: 1.25rem/1.4 var(--font-heading);
}
.old small:not(:first-child) { margin-top: 0.4rem }
.note { white-space: pre-line }
.suggestion {
  display: flex;
  align-items: center;
  justify-content: space-between;
  gap: 1rem;
  padding: 0.45rem 0.75rem;
  border-radius: 8px;
  background: var(--paper);
}

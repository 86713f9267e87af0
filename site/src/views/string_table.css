button {
  display: flex;
  align-items: center;
  justify-content: start;
  gap: 0.45rem;
  width: 100%;
  min-width: 9rem;
  min-height: 1.9rem;
  padding: 0.25rem 0.5rem;
  border-radius: 6px;
  background: color-mix(in srgb, var(--fill) 16%, transparent);
  text-align: start;
}
button:hover { background: color-mix(in srgb, var(--fill) 32%, transparent) }

.welcome {
  display: flex;
  flex-wrap: wrap;
  align-items: center;
  gap: 0.5rem;
  padding: 0.55rem var(--gutter);
  background: light-dark(#e7e3ff, #2b2557);
}
p { flex: 1 1 24rem }
button { background: var(--sheet); color: var(--primary-text) }

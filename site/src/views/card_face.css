.string-card {
  position: relative;
  flex: 1;
  display: grid;
  gap: 0.2rem;
  min-width: 0;
  font-size: 0.875rem;
  line-height: 1.35;
  cursor: pointer;
}
header { display: flex; flex-wrap: wrap; align-items: center; gap: 0.4rem }
.label { margin-inline-end: auto; color: var(--muted-foreground); text-align: start }
.translation { font-weight: 600 }

.move {
  z-index: 1;
  flex: none;
  display: grid;
  place-items: center;
  width: 1.6rem;
  height: 1.6rem;
  margin-block: -0.2rem;
  border-radius: 6px;
  background: color-mix(in srgb, var(--fill) 14%, transparent);
  color: var(--tone);
}
.move:hover { background: color-mix(in srgb, var(--fill) 35%, transparent) }

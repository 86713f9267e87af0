.string-card {
  position: relative;
  flex: 1;
  display: grid;
  gap: 0.2rem;
  min-width: 0;
  font-size: 0.875rem;
  line-height: 1.35;
}
header { display: flex; align-items: center; gap: 0.4rem }
.label { margin-inline-end: auto; color: var(--muted-foreground); text-align: start }
.translation { font-weight: 600 }

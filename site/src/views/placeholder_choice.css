.styles { display: grid; grid-template-columns: auto auto auto 1fr; gap: 0 0.75rem }
label.style {
  display: grid;
  grid-column: 1 / -1;
  grid-template-columns: subgrid;
  align-items: center;
  justify-items: start;
  gap: inherit;
  margin: 0;
  padding-block: 0.35rem;
}
.affected { justify-self: end; font-size: 0.8rem; text-align: end }
.affected.muted { font-weight: 400 }

@media (width < 30rem) {
  .styles { grid-template-columns: auto 1fr auto }
  .affected { grid-column: 2 / -1; justify-self: start }
}

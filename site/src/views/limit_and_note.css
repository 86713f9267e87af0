summary { color: var(--muted-foreground); font-size: 0.85rem; font-weight: 400 }
.annotations { display: grid; align-items: start; grid-template-columns: 5rem minmax(0, 1fr); gap: 0.5rem }
/* A note is trimmed as it's saved, which mustn't change the height of its field. */
.annotations textarea { field-sizing: fixed }

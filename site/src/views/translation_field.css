.field { display: grid; gap: 0.4rem }
label { font-weight: 600 }
textarea { width: 100%; min-height: 4.5rem; font-size: 1.05rem }
.row:empty { display: none }
.verdict { display: grid; gap: 0.2rem; min-height: 1.25rem; font-size: 0.8rem }
mark { background: color-mix(in srgb, var(--bad) 20%, transparent); color: var(--bad) }

.styles { display: grid; grid-template-columns: auto auto 1fr; place-items: center start; gap: 0.5rem clamp(0.5rem, 3vw, 2rem) }
.styles > label { margin: 0 }
.affected { justify-self: end; font-size: 0.8rem; text-align: end }
.own-code { display: flex; flex-direction: row; gap: 0.5rem; max-width: none }
.own-code input { flex: 1; min-width: 0 }
.own-codes button { max-width: 100%; height: auto; white-space: normal; overflow-wrap: anywhere }

.offer { display: flex; flex-wrap: wrap; align-items: center; gap: .6rem 2rem; padding: .8rem clamp(1.1rem, 3vw, 2rem); background: var(--panel) }
p { flex: 99 1 22rem; min-width: 0; font-size: 1.1rem }
button { flex: 1 1 23rem; min-height: 2.9rem }

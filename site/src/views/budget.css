[data-use=moving] { --use: #2f8463 }
[data-use=rests] { --use: #4f9bd1 }
[data-use=stops] { --use: var(--turn) }
[data-use=spare] { --use: light-dark(#d9d2c0, #4b524c) }
[data-use=margin] { --use: repeating-linear-gradient(120deg, var(--storm) 0 4px, #8b90b0 4px 8px) }

.bar { display: flex; gap: 2px; height: 1.25rem; overflow: hidden; border-radius: 1rem }
.bar span { background: var(--use) }

dl { display: flex; flex-wrap: wrap; gap: .5rem 1.75rem; margin: 0 }
dt { color: var(--muted-foreground); font-size: .85rem }
dt::before { content: ""; display: inline-block; width: .7rem; height: .7rem; margin-right: .35rem; border-radius: 3px; background: var(--use) }
dd { margin: 0; font-weight: 600 }

ol { margin: 0; padding: 0; list-style: none }
li { position: relative; display: grid; grid-template-columns: 4rem 1.9rem minmax(0, 1fr); gap: .6rem; margin: 0; padding-bottom: .8rem }
li:not(:last-child)::before { content: ""; position: absolute; top: 1.9rem; bottom: 0; left: 5.5rem; border-left: 2px solid var(--border) }

time { padding-top: .35rem; color: var(--muted-foreground); font-size: .85rem; text-align: right; white-space: nowrap }
.dot { display: grid; place-items: center; height: 1.9rem; border-radius: 50%; background: color-mix(in srgb, var(--topic, #2f8463) 30%, var(--panel)) }
.what { display: block; padding-top: .2rem }
.facts { display: block; color: var(--muted-foreground) }

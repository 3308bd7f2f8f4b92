.people { display: grid; grid-template-columns: repeat(auto-fill, minmax(min(24rem, 100%), 1fr)); gap: 1rem; margin: 0; padding: 0; list-style: none }
li { margin: 0; padding: 1rem; border: 1px solid var(--border); border-radius: 12px }
.who { display: flex; align-items: center; gap: .75rem }
.name { flex: 1; min-width: 0 }
dl { display: grid; grid-template-columns: auto minmax(0, 1fr); gap: .4rem 1rem; margin: .9rem 0 0 }
dt { margin: 0; color: var(--muted-foreground) }
dd { margin: 0 }
.surfaces { display: flex; flex-wrap: wrap; gap: .3rem }
.swatch { width: .6rem; height: .6rem }

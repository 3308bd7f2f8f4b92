dl { display: grid; grid-template-columns: repeat(auto-fill, minmax(9.5rem, 1fr)); gap: 1rem; margin: 0 }
dl div { padding-left: .7rem; border-left: 6px solid var(--surface) }
dt, dd { margin: 0; font-size: .8rem }
.figure { font-size: 1.1rem; font-weight: 700 }

ol { margin: 0; padding: 0; list-style: none }
ol:empty { display: none }
li { display: flex; flex-wrap: wrap; align-items: center; gap: 0 .5rem; margin: 0; padding-block: .5rem; border-top: 1px solid var(--border) }
li small { margin-left: auto }

.hike-bar { display: flex; flex-wrap: wrap; align-items: center; gap: .25rem 1rem; padding: .5rem clamp(.6rem, 3vw, 2rem); background: var(--panel) }
.row { --gap: .35rem }
button { padding-inline: .6rem }
button, .muted { font-size: .875rem }
